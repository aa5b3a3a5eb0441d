test speed_text {
  Speed(-1, 720)    => "↺ ccw 1/720 rpm"
  Speed(-125, 1728) => "↺ ccw 125/1728"
}
