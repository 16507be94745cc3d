// What the editor thinks of each trade, and what each has to say for itself. These are opinions.
// The facts are all in story.stet.
import ./census { Trade }
import ./orders { Order }

pub table epithet(trade: Trade) -> Str {
  :drum_major  => "strutting"
  :trumpeter   => "brazen"
  :tuba_player => "unrepentant"
  :drummer     => "habitual"
  :piano_mover => "so-called"
  :mayor       => "narrowly elected"
  :inspector   => "salaried"
  :strongwoman => "needlessly capable"
  :cow         => "well-connected"
  :sleepwalker => "shameless"
  :truant      => "hardened"
  :baker       => "floury"
  :banker      => "otherwise blameless"
  :clerk       => "ambitious"
  :dowager     => "formidable"
  :nun         => "suspiciously quick"
  :nurse       => "meddling"
  :poet        => "known"
  :sailor      => "foreign-going"
  :sweep       => "shadowy"
}

pub table editorial(trade: Trade) -> Str {
  :drum_major  => "Give a person a stick and a tall hat, and no crockery is safe."
  :trumpeter   => "We warned our readers about Jericho, and we warn them again."
  :tuba_player => "No bowl ever fell before the tuba was invented. We have not checked."
  :drummer     => "One who will strike a drum will stop at nothing, least of all at ten at night."
  :piano_mover => "Who ordered this piano? Where is it going? The public is not told."
  :mayor       => "This paper backed the other candidate, who is the editor's brother-in-law."
  :inspector   => "We demand an inquiry, and shall oppose the cost of it."
  :strongwoman => "She once opened a jar for the editor. He had already loosened it."
  :cow         => "Four legs, and not one of them in the public interest."
  :sleepwalker => "The editor has not slept since 1909, and sees no reason why others should."
  :truant      => "In our day a child could be trusted to stand still for years at a time."
  :baker       => "What honest business has anyone at four in the morning?"
  :banker      => "Let us not rush to judgment. Our overdraft is up for review on Tuesday."
  :clerk       => "This is what comes of the half-day on Saturdays."
  :dowager     => "We print this with regret, Mother."
  :nun         => "They go about in pairs and all dress alike. Need we say more?"
  :nurse       => "Nobody is ever hurt, and yet there are eighteen nurses. Who profits?"
  :poet        => "First they gave up rhyme. We said at the time that the bowl would be next."
  :sailor      => "There is no sea here. We merely raise the point."
  :sweep       => "The town has no chimneys. Where, then, does the soot come from?"
}

pub table excuse(trade: Trade) -> Str {
  :drum_major  => "We were in step throughout."
  :trumpeter   => "I only follow the hat."
  :tuba_player => "I can't see out."
  :drummer     => "Pardon?"
  :piano_mover => "Sign here, please."
  :mayor       => "I inherited this bowl."
  :inspector   => "The part that I inspected was level by then."
  :strongwoman => "I could have held it up, if anyone had asked."
  :cow         => "Moo."
  :sleepwalker => "Five more minutes."
  :truant      => "I'm at school."
  :baker       => "It wanted longer in the oven."
  :banker      => "Bowls may go down as well as up."
  :clerk       => "I was on my lunch."
  :dowager     => "I do not step. I proceed."
  :nun         => "I answer to a higher side."
  :nurse       => "It only needs a lie-down."
  :poet        => "At last, a review."
  :sailor      => "I've been on worse."
  :sweep       => "I'm supposed to be lucky."
}

// The editorials and the excuses all suppose a flop, so a firing has its own.
pub table review(order: Order) -> Str {
  :porridge_bowl => "It will hold porridge. We fail to see how that is good news."
  :jug           => "A jug is a bowl with opinions. We have enough of those already."
  :basin         => "The bishop has his basin, and may now wash his hands of the town."
  :rush_job      => "In our day a customer was proud to be kept waiting."
}

pub table boast(trade: Trade) -> Str {
  :drum_major  => "I led it the whole way."
  :trumpeter   => "I don't like to blow my own."
  :tuba_player => "Is it finished? I can't see out."
  :drummer     => "Pardon?"
  :piano_mover => "Not a scratch on it."
  :mayor       => "I promised this pot."
  :inspector   => "It has no permit."
  :strongwoman => "I could have carried it in myself."
  :cow         => "Moo."
  :sleepwalker => "I dreamed of a pot."
  :truant      => "We made it at school."
  :baker       => "A good crust."
  :banker      => "A firm close."
  :clerk       => "I'll need that in triplicate."
  :dowager     => "We have a larger one at home."
  :nun         => "I had a word."
  :nurse       => "It's running a temperature."
  :poet        => "I feel an ode coming on."
  :sailor      => "She's watertight."
  :sweep       => "I said I was lucky."
}
