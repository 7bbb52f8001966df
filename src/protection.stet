// Which references a suggestion or a plan's step may cut. A reference is protected from both if its
// upload calls it essential, or a person has marked it.
import ./asset_graph { Reference }
import ./level { Level }

// The references that people have marked essential, by their assets' paths.
pub type Marks = Set<(Text, Text)>

pub spec fn is_unprotected(level: Level, marks: Marks, reference: Reference) -> Bool {
  not reference.is_essential and every (from, to) in marks { not level.names(from, to, reference) }
}

pub fn is_open_to_cut(level: Level, marks: Marks, reference: Reference) -> Bool {
  claim result == is_unprotected(level, marks, reference)

  not reference.is_essential
    and not marks.has((level.path(reference.from), level.path(reference.to)))
}
