<style>
  .gone { fill: #fff; stroke: #8a949e; stroke-dasharray: 2 3 }
  .warning { fill: #fff3c4; stroke: #b58500 }
</style>
