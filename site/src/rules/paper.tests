import ./numbers { rounded }

// Whether the windows are turned, and their columns and rows, for a size in millimeters.
fn split(width: F64, height: F64) -> (Bool, Int, Int) {
  (right, bottom) = (rounded(width * 4.0) - 1, rounded(height * 4.0) - 1)
  layout = Layout.of(Area { left: 0, top: 0, right, bottom })
  (layout.is_turned, layout.columns, layout.rows)
}

test split {
  184.0, 184.0  => (false, 1, 1)
  321.5, 297.0  => (false, 2, 2)
  190.0, 203.5  => (false, 1, 1)
  210.0, 222.5  => (false, 2, 1)
  196.0, 178.0  => (true, 1, 1)
  190.0, 230.0  => (false, 1, 1)
  190.0, 230.25 => (false, 1, 2)
  190.25, 190.0 => (true, 1, 1)
  230.0, 190.0  => (true, 1, 1)
  230.25, 190.0 => (false, 2, 1)
  370.0, 450.0  => (false, 2, 2)
  370.25, 450.0 => (false, 3, 2)
  370.25, 370.0 => (true, 2, 2)
  230.0, 370.0  => (true, 1, 2)
}

test "windows start at the template's corner, and neighbors share 10 mm" {
  layout = Layout.of(Area { left: -600, top: -500, right: 685, bottom: 687 })
  expect layout.window(0, 0) == Area { left: -600, top: -500, right: 159, bottom: 419 }
  expect layout.window(0, 1) == Area { left: 120, top: -500, right: 879, bottom: 419 }
  expect layout.window(1, 0) == Area { left: -600, top: 380, right: 159, bottom: 1299 }
}

test "a turned window is 230 mm wide and 190 tall" {
  layout = Layout.of(Area { left: 0, top: 0, right: 1599, bottom: 1399 })
  expect layout.window(1, 1) == Area { left: 880, top: 720, right: 1799, bottom: 1479 }
}
