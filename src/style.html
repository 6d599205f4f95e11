<style>
  .page { fill: #f7f5f0 }
  .band { fill: #ece9e1 }
  .panel { fill: #fff; stroke: #dcd8ce }
  .failed_panel { fill: #fff; stroke: #4a5560; stroke-width: 1.5 }
  .knot_panel { fill: #fffafa; stroke: #e5b4bd }
  .group { fill: #eee9df; stroke: #4a5560 }
  .unread { fill: #f4f5f6; stroke: #d0d5da }
  .survivor { fill: #dfeafa; stroke: #7d9fcf }
  .rebuilt { fill: #c9eedf; stroke: #16866a; stroke-width: 1.4 }
  .stuck { fill: #fde3e6; stroke: #c23552; stroke-width: 1.4; stroke-dasharray: 4 2.5 }
  .badge { fill: #116e57 }
  path { fill: none; stroke-width: 1.6 }
  .cross_rack, .cross_rack_again { stroke: #dd7a0b }
  .same_rack, .same_rack_again { stroke: #4a5560 }
  .cross_rack_again, .same_rack_again { stroke-dasharray: 2 3 }
  .rebuilds, .unlocks { stroke: #16866a; stroke-width: 2.2 }
  .parity_sign { fill: #fff; stroke: #1f2933; stroke-width: 1.5 }
  .binds { stroke: #c23552 }
  text { fill: #1f2933; font-family: Helvetica, Arial, "Liberation Sans", sans-serif }
  .name, .note, .wave_number { font-family: Menlo, "DejaVu Sans Mono", Consolas, monospace }
  .title, .heading, .name, .wave_number { font-weight: bold }
  .caption, .note { fill: #525e6a }
  .wave_number { fill: #fff }
</style>
