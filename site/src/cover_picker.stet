// The field for choosing the pieces that had to come off before another.
import calls
import text_search
import widgets/combobox { MultiSelect, Option }
import ../../src/worksheet { ShownPiece }

// The newest piece is offered first, since it's the likeliest. `search` is what's typed in the
// field, which the form passes to `check_all_chosen` before it saves.
pub view CoverPicker(
  id: HtmlName,
  label: Str,
  name: HtmlName? = none,
  pieces: List<ShownPiece>,
  chosen: List<Int>,
  edit search: Text,
  on.change: List<Int>,
) {
  live offered = pieces.reversed().map(piece => option_for(piece))

  <div class="cover-picker">
    <label for={id}>{label}</label>
    <MultiSelect
      id={id}
      name={name}
      placeholder={if chosen.is_empty() { "Nothing" }}
      chosen={pieces.filter(piece => chosen.has(piece.number)).map(piece => option_for(piece))}
      options={@offered.filter(option => text_search.contains(option.label, @search))}
      on.search={@search = value}
      on.change={on.change(value.filter_map(option => option.value.to_int()))}
    />
  </div>
}

// A name that's only typed looks filled in, but wouldn't be saved.
pub fn check_all_chosen(search: Str) {
  if not search.is_blank() {
    fail calls.invalid("“{search}” isn't chosen yet. Choose it from the list, or clear it.")
  }
}

fn option_for(piece: ShownPiece) -> Option {
  Option { value: "{piece.number}", label: "{piece.number}. {piece.details.name}" }
}
