// Finds the orientation in an eXIf chunk, a piece at a time, since the chunk may be of any size.
//
// It's laid out as a TIFF file is. A header says where the directory is, and that has a count and
// then its entries, each with a tag, a kind of value, a number of values and the first of them.
import cursor { ByteOrder }
import ./orientation { Orientation }

const orientation_tag = 0x112
const short_kind = 3

table Field | size: Size {
  header    | 8
  count     | 2
  entry     | 12
}

pub type Finder {
  // The picture is taken as it's stored, unless an orientation has been understood.
  pub readonly orientation: Orientation = :top_left,

  // The field that's wanted, if any, how many bytes come before it, and what has come of it.
  next: Field? = :header,
  gap: Size = 0,
  held: List<u8> = [],

  order: ByteOrder = :big,
  entries_left: Size = 0,
}

pub fn Finder.new() -> Finder { Finder {} }

// Takes the chunk's next bytes.
pub fn Finder.add(edit self, bytes: [u8]) {
  var rest = bytes
  while @next is some(field) {
    skipped = min(@gap, rest.size)
    wanted = rest[skipped..].first_items(field.size - @held.size)
    @gap -= skipped
    @held.extend(wanted)
    rest = rest[skipped + wanted.size..]
    if @held.size < field.size { return }

    @next = @read(field, replace(edit @held, [])) catch _ { panic("the field is whole") }
  }
}

// Returns the field that's wanted after this one.
fn Finder.read(edit self, field: Field, bytes: [u8]) -> Field? {
  var input = cursor.new(bytes)
  match field {
    :header => {
      @order = match input.bytes(4) {
        "MM\0*" => :big
        "II*\0" => :little
        else => return none
      }

      @gap = try Size.of(Int(input.u32(@order)) - field.size)
      return :count
    }
    :count => @entries_left = input.u16(@order)
    :entry => {
      if input.u16(@order) == orientation_tag {
        if input.u16(@order) != short_kind or input.u32(@order) != 1 { return none }
        @orientation = try Orientation.all.get(Int(input.u16(@order)) - 1)
        return none
      }

      @entries_left -= 1
    }
  }

  if @entries_left > 0 { :entry } else { none }
}
