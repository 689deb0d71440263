import ./models/plain_placing

fn parse(text: Str) -> Rectangle? { Rectangle.read(text) }

test parse {
  "850,100,100,80"             => Rectangle { left: 850, top: 100, width: 100, height: 80 }
  "0,00,1,65535"               => Rectangle { left: 0, top: 0, width: 1, height: 65_535 }
  ""                           => none
  "1,2,3"                      => none
  "1,2,3,4,"                   => none
  "1,2,0,4"                    => none
  "1,2,3,0"                    => none
  "-1,2,3,4"                   => none
  "1, 2,3,4"                   => none
  "1,2,3.5,4"                  => none
  "99999999999999999999,2,3,4" => none
}

test middle_half {
  Frame { width: 13, height: 10 } => Rectangle { left: 4, top: 3, width: 5, height: 4 }
  Frame { width: 3, height: 4 }   => Rectangle { left: 1, top: 1, width: 1, height: 2 }
  Frame { width: 2, height: 100 } => none
  Frame { width: 100, height: 1 } => none
}

test "a picture goes where trying every place would put it" {
  side = each(1..=7)
  for start in 0..side {
    for size in 1..=side - start {
      for outer in 1..=18 {
        (inner, secret) = (
          Frame { width: side, height: 2 },
          Rectangle { left: start, top: 1, width: size, height: 1 },
        )
        frame = Frame { width: outer, height: 7 }
        for area in [some(secret), none] {
          expect place(inner, area, frame) == plain_placing.place(inner, area, frame)
        }
      }
    }
  }
}
