import ./samples { minutes }
import ./spans { Span }

fn region(down: [Span], excused: [Span] = [], up: [Span] = []) -> Region {
  Region { down: TimeSet.of(down), up: TimeSet.of(up), excused: TimeSet.of(excused) }
}

test "two regions that are down at once count that time once" {
  regions = [region([minutes(0, 10)]), region([minutes(4, 20)])]
  expect counted(regions, :any_region, 5m).spans == [minutes(0, 20)]
  expect counted(regions, :every_region, 5m).spans == [minutes(4, 10)]
}

test "short outages in different regions don't add up to a long one" {
  expect counted([region([minutes(0, 3)]), region([minutes(3, 6)])], :any_region, 5m).spans == []
}

test "when every region has to be down, it's their overlap that has to last" {
  regions = [region([minutes(0, 10)]), region([minutes(6, 20)])]
  expect counted(regions, :every_region, 5m).spans == []
}

test "an outage that overruns its maintenance counts for the overrun, however short" {
  regions = [region([minutes(0, 62)], excused: [minutes(1, 60)])]
  expect counted(regions, each(RegionRule.all), 5m).spans == [minutes(0, 1), minutes(60, 62)]
}

test "maintenance in one region neither excuses nor lengthens an outage in another" {
  maintained = region([minutes(0, 60)], excused: [minutes(0, 60)])
  regions = [maintained, region([minutes(10, 11), minutes(20, 30)])]
  expect counted(regions, :any_region, 5m).spans == [minutes(20, 30)]
  expect counted(regions, :every_region, 5m).spans == []
}

test "a region that's up ends another's outage only if every region has to be down" {
  down = [minutes(0, 3), minutes(4, 7)]
  regions = [region(down), region(down, up: [minutes(3, 4)])]
  expect counted(regions, :any_region, 5m, max_gap: 1m).spans == down
  expect counted(regions, :every_region, 5m, max_gap: 1m).spans == []
}
