// What's being shouted on the rim. Each cry suits what its speaker is really doing.
import ../rules/bowl { Bowl }
import ../rules/census { Id, population }
import ../rules/citizen { Citizen }
import ../rules/notables { Notable }

pub data Cry { speaker: Id, words: Text }

const turn_length = 2600

// Every third turn to speak goes to a notable, and the rest go round the whole town.
pub fn cry(bowl: Bowl) -> Cry? {
  turn = bowl.town.now / turn_length
  speaker = if turn % 3 == 0 {
    Notable.all[(turn / 3 + 1) % Notable.all.size].id()
  } else {
    turn * 73 % population
  }

  citizen = bowl.town.citizens[speaker]
  if citizen.is_held { return none }
  lines = lines_for(citizen)
  Cry { speaker, words: lines[turn / 2 % lines.size] }
}

fn lines_for(citizen: Citizen) -> List<Text> {
  if citizen.person.trade == :cow { return ["Moo."] }
  match citizen.plan.errand {
    :strolling if citizen.was_set_down => ["I don't live here.", "My best collar!"]
    :strolling if citizen.was_lifted => ["My best collar!"]
    :strolling => [
      "Lovely and level.",
      "Turned out nice.",
      "Haven't we been here?",
      "Damp, isn't it?",
    ]
    :running_for_high_side if citizen.spot == citizen.plan.goal => [
      "It was here just now!",
      "Who moved it?",
    ]
    :running_for_high_side => ["To the high side!", "Follow me!", "Nobody panic!", "I'm helping!"]
    :marching => ["Oom-pah.", "Hold the line!", "From the top!"]
    :hauling_piano => ["Mind your backs!", "Left a bit.", "Wait for us!"]
    :chasing_old_trouble => ["We've had a report!", "Looks fine to me.", "Stand aside!"]
    :following_band => ["Play the loud one!"]
    :sleepwalking => ["Zzz."]
  }
}
