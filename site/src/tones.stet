// The colors that the drawings share. style.css gives each its `--tone`.
pub type Tone = plain | mine | theirs | both | stand_in | covered | open | free

pub view Legend(keys: [(Tone, Text)]) {
  <ul class="legend">
    for i, (tone, label) in keys key i { <li><i class="swatch tone-{tone.name}"></i>{label}</li> }
  </ul>
}
