trade Concrete
  item Floor slab: m3
trade Plastering
  threshold 0.5 m2
  item Wall plaster: m2
trade Joinery
  threshold 0 m
  item Skirting: m
  item Doors: nr

repeat Floors: 3
  add Floor slab: 14 m x 9 m x 150 mm
  repeat Rooms: 6
    repeat Walls: 4
      add Wall plaster: 4.2 m x 2.7 m
      add Skirting: 4.2 m
    end
    add Doors: 1
    deduct Skirting: 900 mm
    deduct Wall plaster: 900 mm x 2.1 m        // the door
    deduct Wall plaster: 20 x 200 mm x 200 mm  // vents, each too small to deduct
  end
end
