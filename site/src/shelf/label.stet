// What the shelf knows about a pebble, without looking at its rock.
import bytes { Bytes }
import ../stone_numbers { StoneNumber }

pub data Label {
  race_id: Text,
  stone: StoneNumber,
  raced_at: Moment,

  // A pebble that's shelved later gets a higher number, even if the device's clock has gone back.
  serial: Int = 0,
  is_favorite: Bool = false,
}

Label is Bytes
