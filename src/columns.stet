// A build's references as the database keeps them, with an array for each field.
import sql { Row }
import ./asset_graph { Reference }

pub data ReferenceColumns { sources: List<Size>, targets: List<Size>, essential: List<Bool> }
pub ReferenceColumns is Row

pub spec fn ReferenceColumns.hold(self, references: [Reference]) -> Bool {
  @sources.size == references.size
    and @targets.size == references.size
    and @essential.size == references.size
    and every at, reference in references {
      @sources[at] == reference.from
        and @targets[at] == reference.to
        and @essential[at] == reference.is_essential
    }
}

pub fn ReferenceColumns.of(references: [Reference]) -> ReferenceColumns {
  claim result.hold(references)

  ReferenceColumns {
    sources: references.map(reference => reference.from),
    targets: references.map(reference => reference.to),
    essential: references.map(reference => reference.is_essential),
  }
}

pub fn ReferenceColumns.references(self) -> List<Reference> {
  // So what was saved is what's read back.
  claim every saved: List<Reference> {
    if @hold(saved) { result == saved }
  }

  List.filled_by(@sources.size, at => {
    Reference { from: @sources[at], to: @targets[at], is_essential: @essential[at] }
  })
}
