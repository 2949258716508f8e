expect describe_place(1, Point { x: floor.reach, y: -floor.reach })
  == "down 10002 and in 10001 from home"
