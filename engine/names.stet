// A list of names that are kept end to end, which takes under half the memory of a Text for each.

pub type Names { text: Text = "", starts: List<Size> = [] }

pub fn Names.new() -> Names { Names {} }

pub fn Names.add(edit self, name: Str) {
  @starts.push(@text.size)
  @text.add(name)
}

pub fn Names.at(self, position: u32) -> Str {
  @text[@starts[position]..(@starts.get(Int(position) + 1) else @text.size)]
}

test "names come back as they were added" (added: List<Text>) {
  var names = Names.new()
  for name in added { names.add(name) }
  for at, name in added { expect names.at(u32(at)) == name }
}
