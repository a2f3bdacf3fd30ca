import ./layout { Layout }
import ./samples { berm, layout_of }

test "every stream on the bare site reaches the fence, or joins another" {
  forecast = Forecast(Layout(), 35)
  lines = carrying(forecast.drainage, forecast.flows(), 2000)
  expect lines.size > 4
  for i, line in lines {
    end = line[line.size - 1]
    expect outfalls(forecast.flows(), 2000).any(outfall => outfall.at == end)
      or lines[..i].any(other => other.has(end))
  }
}

test "the pond behind a berm grows as the rain falls" {
  sizes = [0, 7, 60].map(
    rain => shorelines(Forecast(layout_of([berm(15, 59, 41, 65)]), rain)).sum(shore => shore.size)
  )
  expect 0 == sizes[0] and sizes[0] < sizes[1] < sizes[2]
}
