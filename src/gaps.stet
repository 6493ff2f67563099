// The only way that a planner learns of a table's rows. It records each answer, so that a claim can
// be made for every probe that agrees with them all.
import ./runs { TableFile }
import ./tables { Gap, Table }
import ./versions { FoundGap, Probe }

pub type FoundGaps = ProofOnly<List<FoundGap>>

// The rows on either side of `boundary`. `source` is the table that `file` names.
pub fn gap_at(source: Table, file: TableFile, boundary: [u8], edit gaps: FoundGaps) -> Gap {
  claim if succeeds {
    result.before.key < boundary and boundary <= result.after.key
  }

  claim if succeeds {
    every probe: Probe {
      probe.agrees_with(gaps) == (probe.agrees_with(old gaps) and not probe.is_in_gap(file, result))
    }
  }

  gap = source.gap_at(boundary)
  gaps = proof_only(gaps + [FoundGap { file, gap }])
  gap
}
