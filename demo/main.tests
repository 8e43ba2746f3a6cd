import numlit { Points }
import system { FakeLog, FakeStdout }

test "the demo lists each literal and the collision" {
  var stdout = FakeStdout.new()
  code = with Console = edit stdout, Log = FakeLog.new() { main() }
  expect code == 0
  expect stdout.out.utf8_lossy() == """
    0xFF        whole 255
    1_000       whole 1000
    6.02e23     float size(64) 602 × 10^21, bits 44dfde9f10a8d361 (down)
    0x1.8p3     real 24 × 2^-1
    0.1f32      float size(32) 1 × 10^-1, bits 3dcccccd (up)
    255u8       unsigned(8) 255
    -128i8      signed(8) -128
    128i8       error: the number doesn't fit in its type
    0b102       error: this isn't a digit of the number's base
    1           whole 1
    5           whole 5
    7           whole 7
    7u          unsigned(32) 7
    4294967296u unsigned(64) 4294967296
    1e39f32     error: the number doesn't fit in its type
    -0.5h       float custom(8, 7) -5 × 10^-1, bits bf00 (exact)
    0.1h        error: the number would have to be rounded in its type
    1e-50h      error: the number would round to zero in its type
    audit: the suffix `f32` starts with a digit of a base that it may follow, as in 0x1f32

    """
}

fn listing(points: Points, source: Str) -> Text {
  var stdout = FakeStdout.new()
  with Console = edit stdout {
    list_literals(Scanner.new(Syntax { ..syntax, points }), source)
  }

  stdout.out.utf8_lossy()
}

test "with leading points, a range isn't read as a fraction" {
  leading = Points { leading: true }
  expect listing(leading, each("1..5", "1...5")) == """
    1           whole 1
    5           whole 5

    """

  expect listing(leading, "(1, .5)") == """
    1           whole 1
    .5          float size(64) 5 × 10^-1, bits 3fe0000000000000 (exact)

    """
}

test "a run of points parts two tokens just as a space does" (points: Points) {
  tokens: List<Text> = ["", "1", "2.5", "-3", "0xF", "0x1.8p3", "7u8", "1e3", "0b12", "n", "log2"]
  for left in tokens {
    for right in tokens {
      for count in 2..=5 {
        joined = "{left}{".".repeat(count)}{right}"
        expect listing(points, joined) == listing(points, "{left} {right}")
      }
    }
  }
}
