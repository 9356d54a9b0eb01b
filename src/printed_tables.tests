// What `--show pairs` and `--show lengths` print.
import server/scenarios
import ./commands { shown, with_tool }
import ./runways {
  bent, cracked, drifted, flags_at, long_row_with_end_poles, poles_at, row_below_poles,
  row_between_poles, without,
}

const pairs_header = "status,pole,row,flag,before_line,before_east,before_north,"
  + "after_line,after_east,after_north,local_east,local_north\n"

test "--show pairs accounts for every marker" with scenarios {
  with_tool(() => {
    before = row_below_poles(4)
    after = drifted(bent(before[..5], 3, [-2.0]), 10.0) + flags_at([(500.0, 500.0)])
    expect shown(before, after, "--show pairs") == pairs_header + """
      paired,1,,,2,0.000,60.000,2,10.000,60.000,0.000,0.000
      paired,2,,,3,200.000,60.000,3,210.000,60.000,0.000,0.000
      paired,,1,1,4,0.000,0.000,4,10.000,0.000,0.000,0.000
      replanted,,1,2,5,50.000,0.000,5,60.000,-2.000,0.000,-2.000
      paired,,1,3,6,100.000,0.000,6,110.000,0.000,0.000,0.000
      missing,,1,4,7,150.000,0.000,,,,,
      new,,,,,,,7,500.000,500.000,,

      """
  })
}

test "--show lengths has every length that was measured" with scenarios {
  with_tool(() => {
    before = row_between_poles([0.0, 50.0, 100.0])
    after = row_between_poles([0.0, 49.9, 99.0])
    expect shown(before, after, "--show lengths") == """
      from_line,to_line,row,before,after,change,percent,unusual,slip,slipped
      3,4,1,50.000,49.900,-0.100,-0.200,no,0.000,no
      4,5,1,50.000,49.100,-0.900,-1.800,yes,0.000,no
      2,3,,50.000,50.000,0.000,0.000,no,0.000,no
      5,6,,50.000,50.000,0.000,0.000,no,0.000,no

      """
  })
}

// The runway has turned right around. Flag 3 was replanted, and flag 7 was lost beside a crack.
test "--show lengths has each length's slip" with scenarios {
  with_tool(() => {
    damaged = bent(cracked(long_row_with_end_poles(), 330.0, -0.9), 2, [3.0])
    after = drifted(without(damaged, [6]), 900.0, 450.0, 180.0)
    stdout = """
      from_line,to_line,row,before,after,change,percent,unusual,slip,slipped
      2,3,1,60.000,60.000,0.000,0.000,no,0.000,no
      3,5,1,120.000,120.000,0.000,0.000,no,0.000,no
      5,6,1,60.000,60.000,0.000,0.000,no,0.000,no
      6,7,1,60.000,60.000,0.000,0.000,no,0.000,no
      7,9,1,120.000,120.003,0.003,0.003,no,-0.900,yes
      9,10,1,60.000,60.000,0.000,0.000,no,0.000,no
      10,11,1,60.000,60.000,0.000,0.000,no,0.000,no
      11,12,1,60.000,60.000,0.000,0.000,no,0.000,no
      12,13,1,60.000,60.000,0.000,0.000,no,0.000,no
      2,14,,40.607,40.607,0.000,0.000,no,0.000,no
      13,15,,40.607,40.607,0.000,0.000,no,0.000,no

      """
    expect shown(long_row_with_end_poles(), after, "--show lengths") == stdout
    expect shown(long_row_with_end_poles(), after, "--show lengths --slip 0.9")
      == stdout.replace("-0.900,yes", "-0.900,no")
  })
}

test "a length with no references has a blank slip" with scenarios {
  with_tool(() => {
    poles = poles_at([(0.0, 0.0), (50.0, 0.0)])
    expect shown(poles, poles, "--show lengths")
      .ends_with("slipped\n2,3,,50.000,50.000,0.000,0.000,no,,no\n")
  })
}
