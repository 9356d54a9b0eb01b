// What the command prints about bends.
import server/scenarios
import ./commands { shown, with_tool }
import ./runways { bent, drifted, long_row_with_end_poles, nudged, three_pole_runway }

test "five flags in a smooth bend are all a bend, and the worst squeeze is listed" with scenarios {
  with_tool(() => {
    before = three_pole_runway()
    after = drifted(bent(before, 6, [2.0, 4.0, 5.0, 4.0, 2.0]), 100.0)
    expect shown(before, after, "--show pairs") == """
      status,pole,row,flag,before_line,before_east,before_north,after_line,after_east,after_north,local_east,local_north
      paired,1,,,2,-50.000,25.000,2,50.000,25.000,0.004,-0.768
      paired,2,,,3,710.000,25.000,3,810.000,25.000,0.004,-0.492
      paired,3,,,4,330.000,300.000,4,430.000,300.000,-0.096,-0.630
      paired,,1,1,5,0.000,0.000,5,100.000,0.000,0.013,-0.749
      paired,,1,2,6,60.000,0.000,6,160.000,0.000,0.013,-0.728
      paired,,1,3,7,120.000,0.000,7,220.000,0.000,0.013,-0.706
      out of line,,1,4,8,180.000,0.000,8,280.000,2.000,0.013,1.316
      out of line,,1,5,9,240.000,0.000,9,340.000,4.000,0.013,3.338
      out of line,,1,6,10,300.000,0.000,10,400.000,5.000,0.013,4.359
      out of line,,1,7,11,360.000,0.000,11,460.000,4.000,0.013,3.381
      out of line,,1,8,12,420.000,0.000,12,520.000,2.000,0.013,1.403
      paired,,1,9,13,480.000,0.000,13,580.000,0.000,0.013,-0.575
      paired,,1,10,14,540.000,0.000,14,640.000,0.000,0.013,-0.553
      paired,,1,11,15,600.000,0.000,15,700.000,0.000,0.013,-0.532
      paired,,1,12,16,660.000,0.000,16,760.000,0.000,0.013,-0.510
      paired,,2,1,17,0.000,50.000,17,100.000,50.000,-0.005,-0.749
      paired,,2,2,18,60.000,50.000,18,160.000,50.000,-0.005,-0.728
      paired,,2,3,19,120.000,50.000,19,220.000,50.000,-0.005,-0.706
      paired,,2,4,20,180.000,50.000,20,280.000,50.000,-0.005,-0.684
      paired,,2,5,21,240.000,50.000,21,340.000,50.000,-0.005,-0.662
      paired,,2,6,22,300.000,50.000,22,400.000,50.000,-0.005,-0.641
      paired,,2,7,23,360.000,50.000,23,460.000,50.000,-0.005,-0.619
      paired,,2,8,24,420.000,50.000,24,520.000,50.000,-0.005,-0.597
      paired,,2,9,25,480.000,50.000,25,580.000,50.000,-0.005,-0.575
      paired,,2,10,26,540.000,50.000,26,640.000,50.000,-0.005,-0.553
      paired,,2,11,27,600.000,50.000,27,700.000,50.000,-0.005,-0.532
      paired,,2,12,28,660.000,50.000,28,760.000,50.000,-0.005,-0.510

      """
    brief = shown(before, after, "--show brief")
    expect brief.contains(
      "row 1 flag 6 (line 10)  4.66 m north  at 400.00, 5.00  the row bends here"
    )
    expect brief.contains("(line 10) to row 2 flag 6 (line 22)\n    squeezed 5.00 m in 50.00 m")
  })
}

test "a short row that bowed is measured at every flag" with scenarios {
  with_tool(() => {
    before = three_pole_runway(flags: 6)
    after = drifted(bent(before, 3, [0.0, 2.4, 3.6, 3.6, 2.4, 0.0]), 100.0)
    expect shown(before, after, "--show lengths") == """
      from_line,to_line,row,before,after,change,percent,unusual,slip,slipped
      5,6,1,60.000,60.047,0.047,0.078,no,1.200,yes
      6,7,1,60.000,60.011,0.011,0.018,no,0.000,no
      7,8,1,60.000,60.000,0.000,0.000,no,0.000,no
      8,9,1,60.000,60.011,0.011,0.018,no,0.000,no
      9,10,1,60.000,60.047,0.047,0.078,no,-1.200,yes
      11,12,2,60.000,60.000,0.000,0.000,no,0.000,no
      12,13,2,60.000,60.000,0.000,0.000,no,0.000,no
      13,14,2,60.000,60.000,0.000,0.000,no,0.000,no
      14,15,2,60.000,60.000,0.000,0.000,no,0.000,no
      15,16,2,60.000,60.000,0.000,0.000,no,0.000,no
      2,5,,55.901,55.901,0.000,0.000,no,-2.234,yes
      2,11,,55.901,55.901,0.000,0.000,no,0.000,no
      3,10,,55.901,55.901,0.000,0.000,no,2.234,yes
      3,16,,55.901,55.901,0.000,0.000,no,0.000,no
      4,13,,251.793,251.793,0.000,0.000,no,0.000,no
      4,14,,251.793,251.793,0.000,0.000,no,0.000,no
      5,11,,50.000,50.000,0.000,0.000,no,0.000,no
      6,12,,50.000,47.600,-2.400,-4.800,yes,0.000,no
      7,13,,50.000,46.400,-3.600,-7.200,yes,0.000,no
      8,14,,50.000,46.400,-3.600,-7.200,yes,0.000,no
      9,15,,50.000,47.600,-2.400,-4.800,yes,0.000,no
      10,16,,50.000,50.000,0.000,0.000,no,0.000,no

      """
  })
}

test "three flags that slipped out and back are still a bend" with scenarios {
  with_tool(() => {
    after = drifted(nudged(long_row_with_end_poles(), 4, 7, 0.0, 2.0), 100.0, 50.0)
    expect shown(long_row_with_end_poles(), after).ends_with("""
      Out of line
        row 1 flag 5 (line 6)  2.00 m north  at 340.00, 52.00  the row bends here
        row 1 flag 6 (line 7)  2.00 m north  at 400.00, 52.00  the row bends here
        row 1 flag 7 (line 8)  2.00 m north  at 460.00, 52.00  the row bends here

      Unusual strain: none

      Sideways slip
        row 1 flag 4 (line 5) to row 1 flag 5 (line 6)
          slipped 2.00 m to the left
          from 280.00, 50.00 to 340.00, 52.00
        row 1 flag 7 (line 8) to row 1 flag 8 (line 9)
          slipped 2.00 m to the right
          from 460.00, 52.00 to 520.00, 50.00

      """)
  })
}
