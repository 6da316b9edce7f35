// The field for choosing the pieces that had to come off before another.
import text_search
import widgets/combobox { MultiSelect, Option }
import ../../src/worksheet { ShownPiece }

// The newest piece is offered first, since it's the likeliest.
pub view CoverPicker(
  id: HtmlName,
  label: Str,
  name: HtmlName? = none,
  pieces: List<ShownPiece>,
  chosen: List<Int>,
  on.change: List<Int>,
) {
  var search = ""
  live offered = pieces.reversed().map(piece => option_for(piece))

  <div class="cover-picker">
    <label for={id}>{label}</label>
    <MultiSelect
      id={id}
      name={name}
      placeholder={if chosen.is_empty() { "Nothing" }}
      chosen={pieces.filter(piece => chosen.has(piece.number)).map(piece => option_for(piece))}
      options={@offered.filter(option => text_search.contains(option.label, @search))}
      on.search={@search = value}
      on.change={on.change(value.filter_map(option => option.value.to_int()))}
    />
  </div>
}

fn option_for(piece: ShownPiece) -> Option {
  Option { value: "{piece.number}", label: "{piece.number}. {piece.details.name}" }
}
