// A specialty has the same color wherever a screen shows it.
import ../../share/specialty { Specialty }

// Picks one of the classes color-1 to color-8 in style.css.
pub fn color_of(specialties: [Specialty], id: Str) -> Int {
  (specialties.find_where(it => it.id == id) else 0) % 8 + 1
}

// A form keeps a field that someone has typed in, even once its specialty has been removed.
pub view SpecialtyLabel(specialties: [Specialty], id: Str) {
  if specialties.first_where(it => it.id == id) is some(found) {
    <span class="specialty color-{color_of(specialties, id)}">{found.name}</span>
  } else {
    <span class="muted">"Removed specialty"</span>
  }
}
