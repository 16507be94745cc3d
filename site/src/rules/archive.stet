// The paper's back issues.
import fields
import json { Json }

// An archive comes from the browser's storage, and so might hold anything.
must not panic

pub data Issue { number: Int, headline: Text, accused: Text, turns: F64, is_fired: Bool = false }
pub Issue is Json
pub Issue is fields.Fields

// The latest issue comes first. The record is kept apart, so that it outlasts its issue.
pub data Archive { issues: List<Issue> = [], record_turns: F64 = 0.0 }
pub Archive is Json

const issues_kept = 50

pub fn Archive.latest_number(self) -> Int { @issues.first()?.number else 0 }

pub fn Archive.file(edit self, headline: Str, accused: Str, turns: F64, is_fired: Bool = false) {
  number = @latest_number().checked_add(1) else 1
  @issues.insert(0, Issue { number, headline, accused, turns, is_fired })
  @issues.truncate(issues_kept)
  @record_turns = max(@record_turns, turns)
}
