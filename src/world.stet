// A world as it was found on disk. Each asset and each folder appears once, however many links lead
// to it, and is referred to by its index. So is each square, while a spot is always coordinates.

pub type Coordinate = Int where -(1 << 31) <= it < 1 << 31
pub type Length = Int where 0 <= it

// A place on the map, in squares.
pub data Spot { x: Coordinate, y: Coordinate }

pub data Asset { path: Text, length: Length }

// Something that may take memory but couldn't be measured, such as a broken link.
pub data Problem { path: Text, reason: Text }

// What a folder holds directly, leaving out its subfolders.
pub data Folder { assets: List<Size> = [], problems: List<Problem> = [] }

// A square loads its `folder`, and every folder that can be reached from there.
pub data Square { spot: Spot, folder: Size }

pub data World {
  assets: List<Asset>,
  folders: List<Folder>,
  subfolders: List<List<Size>>,  // by folder, including those that it links to
  squares: List<Square>,
} where subfolders.size == folders.size

// Returns the spot as it's written in a folder's name.
pub fn Spot.name(self) -> Text { "{@x}_{@y}" }

// Whether the two squares share a side.
pub fn Spot.borders(self, other: Spot) -> Bool { (@x - other.x).abs() + (@y - other.y).abs() == 1 }

// A name that has the form of a square's, but a coordinate that's too large.
pub data OffTheMap { name: Text }

// Reads a name such as 12_-3 or 007_010. Returns none if it isn't the name of a square.
pub fn parse_spot(name: Str) -> Spot? {
  (x, some(y)) = name.cut('_') else return none
  if not is_integer(x) or not is_integer(y) { return none }

  Spot {
    x: parse_coordinate(x) else fail OffTheMap { name },
    y: parse_coordinate(y) else fail OffTheMap { name },
  }
}

fn is_integer(text: Str) -> Bool {
  digits = text.trim_prefix("-")
  not digits.is_empty() and digits.bytes.all(byte => byte.is_digit())
}

fn parse_coordinate(text: Str) -> Coordinate? { Coordinate.of(try text.to_int()) }
