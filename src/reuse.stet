// Searches the old file and what's kept for an edition's blocks, and plans to download the rest.
import ./block_list { BlockList }
import ./kept { Kept }
import ./old_file { OldFile }
import ./plan { Piece, Places, Plan }
import ./search

pub fn make_plan(list: BlockList, old_copy: OldFile, edit kept_file: Kept, join_gap: Size) -> Plan {
  claim never uses files except [files.read, Kept.find_blocks]
  claim before Kept.find_blocks(kept, wanted) { kept.own == (old kept_file).own and wanted == list }
  claim kept_file.own == (old kept_file).own

  // Both files are searched, and the plan is the right one for what was found there.
  claim if succeeds {
    any plan.make(given) returned made {
      made == result
        and result.is_right(given, list.block_size, join_gap)
        and (any search.find_blocks(wanted, searched, _) returned found {
          wanted == list and searched == old_copy and found == given.in_old_file
        })
        and any Kept.find_blocks(kept, _) returned _ { kept.places == given.in_kept }
    }
  }

  // What a file that was searched holds is downloaded only in a small gap.
  claim if succeeds {
    every search.find_blocks(_, searched, _) returned _ {
      every contents: List<u8> {
        if searched.holds(contents) { downloads_little(result, contents, list, join_gap) }
      }
    }
  }

  kept_file.find_blocks(list)
  in_old_file = search.find_blocks(list, old_copy)
  places = Places { in_old_file, in_kept: kept_file.places }
  planned = plan.make(places, list.block_size, join_gap)
  proof plan_wastes_little(planned, places, list, join_gap)

  prove every search.find_blocks(_, searched, _) returned _ {
    every contents: List<u8> {
      if searched.holds(contents) {
        search.has_found_all(in_old_file, contents, list)
          or search.has_found_all(kept_file.places, contents, list)
      }
    }
  }

  planned
}

spec fn downloads_little(pieces: Plan, contents: [u8], list: BlockList, join_gap: Int) -> Bool {
  opaque

  every piece in pieces.pieces {
    if piece.source is :server { wastes_little(piece, contents, list, join_gap) }
  }
}

proof fn plan_wastes_little(pieces: Plan, places: Places, list: BlockList, join_gap: Int) {
  require pieces.is_right(places, list.block_size, join_gap)
  claim every contents: List<u8> {
    if search.has_found_all(places.in_old_file, contents, list)
        or search.has_found_all(places.in_kept, contents, list) {
      downloads_little(pieces, contents, list, join_gap)
    }
  }
}

// The piece neither starts nor ends with a block that could be reused, and a run of those inside it
// has at most `join_gap` bytes.
spec fn wastes_little(piece: Piece, contents: [u8], list: BlockList, join_gap: Int) -> Bool {
  not search.can_reuse(contents, list, piece.first)
    and not search.can_reuse(contents, list, piece.end - 1)
    and every from in piece.first..piece.end {
      every to in from..piece.end {
        if every index in from..to { search.can_reuse(contents, list, index) } {
          (to - from) * list.block_size <= join_gap
        }
      }
    }
}
