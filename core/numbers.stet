// Hands out numbers from 0 up, and reuses the one that was released last.

pub type Numbers {
  pub readonly touched: Size = 0,  // The numbers from this one on have never been used.
  released: List<u32> = [],
}

// Whether a number has been handed out, and not released since.
pub spec fn Numbers.is_in_use(self, number: Int) -> Bool {
  0 <= number < @touched and every free in @released { free != number }
}

// It stays sound as long as only numbers that are in use are released.
pub spec fn Numbers.is_sound(self) -> Bool {
  (every free in @released { free < @touched }) and every j in 0..@released.size {
    every i in 0..j { @released[i] != @released[j] }
  }
}

pub fn Numbers.new() -> Numbers {
  claim result.is_sound() and result.touched == 0 and result.in_use() == 0

  Numbers {}
}

// The number that take_next would return.
pub fn Numbers.next(self) -> Int {
  if @released.last() is some(number) { number } else { @touched }
}

pub fn Numbers.take_next(edit self) -> u32 {
  claim result == (old self).next() and @in_use() == (old self).in_use() + 1
  claim @touched == max(old @touched, @in_use())

  // No number is handed out while someone has it.
  claim not (old self).is_in_use(result)
  claim if (old self).is_sound() {
    @is_sound() and every number: Int {
      @is_in_use(number) == ((old self).is_in_use(number) or number == result)
    }
  }

  if @released.pop() is some(number) { return number }
  @touched += 1
  u32(@touched - 1)
}

pub fn Numbers.release(edit self, number: u32) {
  claim @touched == old @touched and @in_use() == (old self).in_use() - 1
  claim every other: Int {
    @is_in_use(other) == ((old self).is_in_use(other) and other != number)
  }

  claim if (old self).is_sound() and (old self).is_in_use(number) { @is_sound() }

  @released.push(number)
}

pub fn Numbers.in_use(self) -> Int { @touched - @released.size }
