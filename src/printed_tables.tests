// What `--show pairs` and `--show lengths` print.
import server/scenarios
import ./commands { shown, with_tool }
import ./runways {
  bent, cracked, drifted, flags_at, long_row_with_end_poles, nudged, poles_at, row_below_poles,
  row_between_poles, three_pole_runway, without,
}

const pairs_header = "status,pole,row,flag,before_line,before_east,before_north,"
  + "after_line,after_east,after_north,local_east,local_north\n"

test "--show pairs accounts for every marker" with scenarios {
  with_tool(() => {
    before = row_below_poles(4)
    after = drifted(bent(before[..5], 3, [-2.0]), 10.0) + flags_at([(500.0, 500.0)])
    expect shown(before, after, "--show pairs") == pairs_header + """
      paired,1,,,2,0.000,60.000,2,10.000,60.000,0.000,0.000
      paired,2,,,3,200.000,60.000,3,210.000,60.000,0.000,0.000
      paired,,1,1,4,0.000,0.000,4,10.000,0.000,0.000,0.000
      replanted,,1,2,5,50.000,0.000,5,60.000,-2.000,0.000,-2.000
      paired,,1,3,6,100.000,0.000,6,110.000,0.000,0.000,0.000
      missing,,1,4,7,150.000,0.000,,,,,
      new,,,,,,,7,500.000,500.000,,

      """
  })
}

test "--show lengths has every length that was measured" with scenarios {
  with_tool(() => {
    before = row_between_poles([0.0, 50.0, 100.0])
    after = row_between_poles([0.0, 49.9, 99.0])
    expect shown(before, after, "--show lengths") == """
      from_line,to_line,row,before,after,change,percent,unusual,slip,slipped
      3,4,1,50.000,49.900,-0.100,-0.200,no,0.000,no
      4,5,1,50.000,49.100,-0.900,-1.800,yes,0.000,no
      2,3,,50.000,50.000,0.000,0.000,no,0.000,no
      5,6,,50.000,50.000,0.000,0.000,no,0.000,no

      """
  })
}

// The runway has turned right around. Flag 3 was replanted, and flag 7 was lost beside a crack.
test "--show lengths has each length's slip" with scenarios {
  with_tool(() => {
    damaged = bent(cracked(long_row_with_end_poles(), 330.0, -0.9), 2, [3.0])
    after = drifted(without(damaged, [6]), 900.0, 450.0, 180.0)
    stdout = """
      from_line,to_line,row,before,after,change,percent,unusual,slip,slipped
      2,3,1,60.000,60.000,0.000,0.000,no,0.000,no
      3,5,1,120.000,120.000,0.000,0.000,no,0.000,no
      5,6,1,60.000,60.000,0.000,0.000,no,0.000,no
      6,7,1,60.000,60.000,0.000,0.000,no,0.000,no
      7,9,1,120.000,120.003,0.003,0.003,no,-0.900,yes
      9,10,1,60.000,60.000,0.000,0.000,no,0.000,no
      10,11,1,60.000,60.000,0.000,0.000,no,0.000,no
      11,12,1,60.000,60.000,0.000,0.000,no,0.000,no
      12,13,1,60.000,60.000,0.000,0.000,no,0.000,no
      2,14,,40.607,40.607,0.000,0.000,no,0.000,no
      13,15,,40.607,40.607,0.000,0.000,no,0.000,no

      """
    expect shown(long_row_with_end_poles(), after, "--show lengths") == stdout
    expect shown(long_row_with_end_poles(), after, "--show lengths --slip 0.9")
      == stdout.replace("-0.900,yes", "-0.900,no")
  })
}

test "a length with no references has a blank slip" with scenarios {
  with_tool(() => {
    poles = poles_at([(0.0, 0.0), (50.0, 0.0)])
    expect shown(poles, poles, "--show lengths")
      .ends_with("slipped\n2,3,,50.000,50.000,0.000,0.000,no,,no\n")
  })
}

test "--show pairs tells the flags of an ambiguous row from those of a measured one"
    with scenarios {
  with_tool(() => {
    before = three_pole_runway(flags: 8)
    damaged = without(bent(nudged(before, 8, 11, 36.0, 0.0), 13, [3.0]), [16])
    after = drifted(damaged, 100.0) + flags_at([(400.0, 180.0)])
    expect shown(before, after, "--show pairs") == pairs_header + """
      paired,1,,,2,-50.000,25.000,2,50.000,25.000,0.000,0.000
      paired,2,,,3,470.000,25.000,3,570.000,25.000,0.000,0.000
      paired,3,,,4,210.000,300.000,4,310.000,300.000,0.000,0.000
      ambiguous,,1,1,5,0.000,0.000,5,100.000,0.000,,
      ambiguous,,1,2,6,60.000,0.000,6,160.000,0.000,,
      ambiguous,,1,3,7,120.000,0.000,7,220.000,0.000,,
      ambiguous,,1,4,8,180.000,0.000,8,280.000,0.000,,
      ambiguous,,1,5,9,240.000,0.000,9,340.000,0.000,,
      maybe missing,,1,6,10,300.000,0.000,,,,,
      ambiguous,,1,7,11,360.000,0.000,10,436.000,0.000,,
      ambiguous,,1,8,12,420.000,0.000,11,496.000,0.000,,
      paired,,2,1,13,0.000,50.000,13,100.000,50.000,0.000,0.000
      paired,,2,2,14,60.000,50.000,14,160.000,50.000,0.000,0.000
      replanted,,2,3,15,120.000,50.000,15,220.000,53.000,0.000,3.000
      paired,,2,4,16,180.000,50.000,16,280.000,50.000,0.000,0.000
      paired,,2,5,17,240.000,50.000,17,340.000,50.000,0.000,0.000
      missing,,2,6,18,300.000,50.000,,,,,
      paired,,2,7,19,360.000,50.000,18,460.000,50.000,0.000,0.000
      paired,,2,8,20,420.000,50.000,19,520.000,50.000,0.000,0.000
      maybe new,,,,,,,12,556.000,0.000,,
      new,,,,,,,20,400.000,180.000,,

      """
  })
}
