// Chooses which sizes get a complete gallery.
import big { Nat }
import ../core/bulk
import ../core/counts { Counts }
import ../core/galleries { is_complete }
import ../core/grammar { Construction }
import ../notation/compiler { root }
import ../notation/study { max_parts }

const largest_drawn_size = 40
const most_in_gallery = 100
const most_galleries = 9
const most_parts_on_show = 20_000

pub data Gallery { size: Size, constructions: List<Construction> }

pub type Exhibit {
  pub readonly counts: Counts,
  // The sizes below this have objects that are simple enough to draw.
  pub readonly drawn_sizes: Size,
  // One for each of the smallest sizes, even if it's empty.
  pub readonly galleries: List<Gallery>,
}
  claim @drawn_sizes <= @counts.rows.size and root < @counts.finite.rules.size
  claim @galleries.size <= @drawn_sizes
  claim every size, gallery in @galleries { is_gallery_of(@counts, size, gallery) }

// A gallery holds exactly as many constructions as were counted, and has each one once.
pub spec fn is_gallery_of(counts: Counts, size: Size, gallery: Gallery) -> Bool {
  gallery.size == size
    and counts.has(root, size)
    and gallery.constructions.size == counts.at(root, size).value()
    and is_complete(counts.finite.rules, root, size, gallery.constructions)
}

pub fn Exhibit.of(counts: Counts) -> Exhibit {
  require root < counts.finite.rules.size
  claim result.counts == counts

  parts = bulk.most_parts(counts.finite, root, min(counts.rows.size, largest_drawn_size + 1))
  drawn_sizes = parts.find_where(most => most > max_parts) else parts.size
  var shown = List<Gallery>(), parts_on_show = 0
  for size in 0..drawn_sizes {
    if shown.count(gallery => not gallery.constructions.is_empty()) == most_galleries { break }
    constructions = galleries.complete(counts, root, size, most_in_gallery) else break
    parts_on_show += constructions.size * parts[size]
    if parts_on_show > most_parts_on_show { break }
    shown.push(Gallery { size, constructions })
  }

  Exhibit { counts, drawn_sizes, galleries: shown }
}

// The definition's own count at each size.
pub fn Exhibit.sequence(self) -> List<Nat> {
  claim result.size == @counts.rows.size
  claim every size, count in result { count == @counts.at(root, size) }

  @counts.rows.map(row => row[root])
}
