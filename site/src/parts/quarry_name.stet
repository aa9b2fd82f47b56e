import ../state/lookup

// There are eight colors, which go to the quarries in alphabetical order.
pub fn color_of(name: Str) -> Int { lookup.quarries.count(quarry => quarry.name < name) % 8 + 1 }

pub view QuarryName(name: Str) {
  <span class="quarry" data-color={color_of(name)}>{name}</span>
}
