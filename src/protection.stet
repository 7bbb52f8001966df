// Which references a suggestion or a plan's step may cut. A reference is protected from both if its
// upload calls it essential, or a person has marked it.
import ./asset_graph { Reference }
import ./level { Level }
import ./names { Link }

// The references that people have marked essential.
pub type Marks = Set<Link>

pub spec fn is_unprotected(level: Level, marks: Marks, reference: Reference) -> Bool {
  not reference.is_essential and every link in marks { not level.names(link, reference) }
}

pub fn is_open_to_cut(level: Level, marks: Marks, at: Size) -> Bool {
  require at < level.assets.references.size
  claim result == is_unprotected(level, marks, level.assets.references[at])

  not level.assets.references[at].is_essential and not marks.has(level.link(at))
}
