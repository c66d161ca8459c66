// Picks indexes, and the items at them.

// The indexes below `count` that pass a test, in order. Without `inline`, the search for
// shortcuts in reach.stet ran a tenth more instructions.
internal inline fn indexes_where(count: Size, passes: fn(Size) -> Bool) -> List<Size> {
  claim every index: Size { result.has(index) == (index < count and passes(index)) }
  claim every j in 0..result.size {
    every i in 0..j { result[i] < result[j] }
  }

  List.filled_by(count, index => Size(index)).filter(index => passes(index))
}

internal fn items_at<T: Copy>(items: [T], indexes: [Size]) -> List<T> {
  proved require every index in indexes { index < items.size }
  claim never panics

  indexes.map(index => items[index])
}
