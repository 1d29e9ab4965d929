// A plan's jumps and copies, which come before each of its stretches and after the last. The last
// hop places the cursor, or has the order to leave it alone.

// `ends` says where each hop's orders end.
pub type Hops { orders: List<u8>, ends: List<Size> }
  claim @ends.is_sorted() and @ends.all(end => end <= @orders.size)

pub inline fn Hops.new(take orders: List<u8>, take ends: List<Size>) -> Hops {
  proved require ends.is_sorted() and ends.all(end => end <= orders.size)

  Hops { orders, ends }
}

pub fn Hops.count(self) -> Size { @ends.size }

// Returns the bytes that they take in all.
pub fn Hops.size(self) -> Size { @orders.size }

pub inline fn Hops.orders_of(self, hop: Size) -> [u8] {
  require hop < @count()

  @orders[(if hop == 0 { 0 } else { @ends[hop - 1] })..@ends[hop]]
}
