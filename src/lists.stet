// What the prelude's lists lack.

// Returns every index of a list of this size, in order.
pub fn indexes(size: Size) -> List<Size> {
  claim result.size == size and every at in 0..size { result[at] == at }

  List.filled_by(size, at => Size(at))
}
