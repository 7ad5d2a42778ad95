// Where each field of a report lies. A report's payload is its bytes after the report number.
import ./bits
import ./formats { Format }

// A status field can only be read. A setting can be changed too.
pub type Role = status | setting

pub data Field { name: Text, role: Role, offset: Size, format: Format }

pub type Layout { pub readonly fields: List<Field> = [], pub readonly bit_count: Size = 0 }
  // Every field lies inside the report, and no two share a bit.
  claim every field in @fields { field.end() <= @bit_count }
  claim every later in 0..@fields.size {
    every earlier in 0..later { @fields[earlier].end() <= @fields[later].offset }
  }

// The position just after the field's last bit.
pub fn Field.end(self) -> Int {
  claim result - @offset == @format.width

  @offset + @format.width
}

pub spec fn Field.value_in(self, payload: [u8]) -> Int {
  @format.meaning(bits.number(payload, @offset, @format.width))
}

pub fn Field.read(self, payload: [u8]) -> Int {
  require @end() <= 8 * payload.size

  claim result == @value_in(payload)

  @format.decode(bits.read(payload, @offset, @format.width))
}

pub fn Field.write(self, edit payload: [u8], value: Int) {
  require @end() <= 8 * payload.size
  proved require @format.allows(value)

  claim @value_in(payload) == value
  claim every position in 0..8 * payload.size {
    @offset <= position < @end() or bits.bit(payload, position) == bits.bit(old payload, position)
  }

  // So a field that was written earlier keeps its value.
  claim every other: Field {
    if other.end() <= @offset { other.value_in(payload) == other.value_in(old payload) }
  }

  bits.write(edit payload, @offset, @format.width, @format.encode(value))
}

pub fn Layout.new() -> Layout { Layout {} }

// The size of the payload, whose last byte may have unused bits.
pub fn Layout.byte_count(self) -> Size {
  claim @bit_count <= 8 * result < @bit_count + 8

  @bit_count.ceil_div(8)
}

pub fn Layout.add_field(edit self, name: Str, role: Role, format: Format) {
  claim @fields == old @fields + [Field { name, role, offset: old @bit_count, format }]
  claim @bit_count == old @bit_count + format.width

  @fields.push(Field { name, role, offset: @bit_count, format })
  @bit_count = add_bits(@bit_count, format.width)
}

pub fn Layout.add_padding(edit self, bit_count: Size) {
  claim @fields == old @fields and @bit_count == old @bit_count + bit_count

  @bit_count = add_bits(@bit_count, bit_count)
}

// It would take a descriptor of terabytes to pass this limit.
fn add_bits(bit_count: Size, more: Size) -> Size {
  Size.of(bit_count + more) else panic("a report has at most 2^56 bits")
}
