import ./length { Extent }

const hall = Stage { name: "Hall", size: Extent { across: 8000, deep: 4000 } }
const square = Frame { x: 10.0, y: 10.0, width: 1000.0, height: 1000.0 }

test "a performer's front left is the tutor's bottom right, and their own top left" {
  corner = Point { left: 4000, back: 0 }
  expect View(hall, square, :tutor).spot(corner) == Spot { x: 1010.0, y: 760.0 }
  expect View(hall, square, :performer).spot(corner) == Spot { x: 10.0, y: 260.0 }
}

test "long text is made smaller, and markup in it is escaped" {
  drawn = label("<Hana & Mere>", Spot { x: 0.0, y: 0.0 }, 15.08, Lettering { size: 4.0 })
  expect drawn.text().contains(`font-size="2.00"`)
  expect drawn.text().contains(">&lt;Hana &amp; Mere&gt;</text>")
}
