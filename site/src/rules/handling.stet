// What a town remembers of the visitor's hand. It's only for claims.
import ./town { Town }

pub spec fn has_same_lifts(before: Town, after: Town) -> Bool {
  every id, citizen in after.citizens { citizen.was_lifted == before.citizens[id].was_lifted }
}

pub spec fn has_same_settings_down(before: Town, after: Town) -> Bool {
  every id, citizen in after.citizens { citizen.was_set_down == before.citizens[id].was_set_down }
}

// Time alone lifts nobody and sets nobody down, forgets neither, and changes nobody who's in the
// air.
pub spec fn is_untouched(before: Town, after: Town) -> Bool {
  has_same_lifts(before, after)
    and has_same_settings_down(before, after)
    and every id, citizen in after.citizens {
      citizen.is_held == before.citizens[id].is_held
        and (not citizen.is_held or identical(citizen, before.citizens[id]))
    }
}
