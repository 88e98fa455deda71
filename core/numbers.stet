// Hands out numbers from 0 up, and reuses the one that was released last.

pub type Numbers {
  pub readonly touched: Size = 0,  // The numbers from this one on have never been used.
  released: List<u32> = [],
}

pub fn Numbers.new() -> Numbers { Numbers {} }

// The number that take_next would return.
pub fn Numbers.next(self) -> Int {
  if @released.last() is some(number) { number } else { @touched }
}

pub fn Numbers.take_next(edit self) -> u32 {
  if @released.pop() is some(number) { return number }
  @touched += 1
  u32(@touched - 1)
}

pub fn Numbers.release(edit self, number: u32) { @released.push(number) }

pub fn Numbers.in_use(self) -> Int { @touched - @released.size }
