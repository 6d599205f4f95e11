<style>
  .warning { fill: #fff3c4; stroke: #b58500 }
</style>
