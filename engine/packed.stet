// A relationship's formulas, packed into bytes. They refer to its members by position, so
// relationships of the same form have the same bytes, and can share them.
//
// First come the offsets at which each formula starts and the last one ends, as 32-bit numbers.
// Then each token is a LEB128 number: an operation's, or else one of the tags below.
import leb128
import ./formula { Op, Routine, Token }

const number_tag = Op.all.size           // The number's 8 bytes follow.
const first_member_tag = number_tag + 1  // The member's position is added to this.

// Only `pack` makes these bytes, so reading them can't fail.
pub type Packed { bytes: List<u8> }

internal fn pack(routines: [Routine], members: Set<u32>) -> Packed {
  var bytes = List<u8>()
  bytes.reserve(routines.sum(routine => 8 + 2 * routine.formula.tokens.size))
  bytes.grow_by(4 * (routines.size + 1), 0)
  for at, routine in routines {
    bytes.store_le32(4 * at, u32(bytes.size))
    routine.each_token(token => {
      match token {
        :apply(op) => bytes.push(u8(Int(op)))
        :number(number) => {
          bytes.push(u8(number_tag))
          bytes.put_le64(number.bits())
        }
        :measurement(index) => {
          position = members.position(index) else panic("a formula only reads members")
          leb128.put(edit bytes, u64(first_member_tag + position))
        }
      }
    })
  }

  bytes.store_le32(4 * routines.size, u32(bytes.size))
  Packed { bytes }
}

// Visits the tokens of the formula that solves for `output`.
internal inline fn each_token(packed: Packed, members: [u32], output: u32, visit: fn(Token)) {
  position = members.find(output) else panic("the planner chooses among the members")
  start = packed.bytes.load_le32(4 * position)
  bytes = packed.bytes[start..packed.bytes.load_le32(4 * position + 4)]
  var at = 0
  while at < bytes.size {
    var tag = Int(bytes[at])
    if tag < 128 {
      at += 1
    } else {
      tag = Int(leb128.read(bytes, edit at) else panic("a token isn't cut off"))
    }

    if tag < number_tag {
      visit(:apply(Op.all[tag]))
    } else if tag == number_tag {
      visit(:number(F64.from_bits(bytes.load_le64(at))))
      at += 8
    } else {
      visit(:measurement(members[tag - first_member_tag]))
    }
  }
}
