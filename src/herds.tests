import ./samples { sheet }

test "sightings with one label make one herd" {
  first = sheet(["1.1,kudu/nyala,12,100,90", "5,zebra,3,100,90"])
  second = sheet(["1,kudu,7,130,90", "1.2,unknown,4,160,90"])
  herds = gather(first, second, [7, 2, 7, 7])
  expect herds.map(herd => herd.species.text()) == ["kudu", "zebra"]
  expect herds.map(herd => (herd.first.size, herd.second.size)) == [(1, 2), (1, 0)]
  expect (herds[0].animals(), herds[0].off_road(), herds[0].odometer()) == (12, 130, 1000)
  expect herds[0].position().distance_to(sheet(["1.1,kudu,1,130,90"])[0].position) < 0.1
}

test "a label can't merge incompatible species" {
  expect gather(sheet(["1,kudu,4,100,90"]), sheet(["1,zebra,4,100,90"]), [0, 0]).size == 2
}

test "an unknown herd can't bridge two species" {
  second = sheet(["1,kudu,4,100,90", "1,zebra,4,100,90"])
  herds = gather(sheet(["1,unknown,8,100,90"]), second, [0, 0, 0])
  expect herds.map(herd => herd.species.text()) == ["kudu", "zebra"]
}
