<svg xmlns="http://www.w3.org/2000/svg" width="959" height="1268" viewBox="0 0 959 1268">
<title>Storage repair cascade</title>
<style>
  .page { fill: #f7f5f0 }
  .band { fill: #ece9e1 }
  .panel { fill: #fff; stroke: #dcd8ce }
  .failed_panel { fill: #fff; stroke: #4a5560; stroke-width: 1.5 }
  .knot_panel { fill: #fffafa; stroke: #e5b4bd }
  .group { fill: #eee9df; stroke: #4a5560 }
  .unread { fill: #f4f5f6; stroke: #d0d5da }
  .survivor { fill: #dfeafa; stroke: #7d9fcf }
  .rebuilt { fill: #c9eedf; stroke: #16866a; stroke-width: 1.4 }
  .stuck { fill: #fde3e6; stroke: #c23552; stroke-width: 1.4; stroke-dasharray: 4 2.5 }
  .badge { fill: #116e57 }
  path { fill: none; stroke-width: 1.6 }
  .cross_rack, .cross_rack_again { stroke: #dd7a0b }
  .same_rack, .same_rack_again { stroke: #4a5560 }
  .cross_rack_again, .same_rack_again { stroke-dasharray: 2 3 }
  .rebuilds, .unlocks { stroke: #16866a; stroke-width: 2.2 }
  .parity_sign { fill: #fff; stroke: #1f2933; stroke-width: 1.5 }
  .binds { stroke: #c23552 }
  text { fill: #1f2933; font-family: Helvetica, Arial, "Liberation Sans", sans-serif }
  .name, .note, .wave_number { font-family: Menlo, "DejaVu Sans Mono", Consolas, monospace }
  .title, .heading, .name, .wave_number { font-weight: bold }
  .caption, .note { fill: #525e6a }
  .wave_number { fill: #fff }
</style>
<rect class="page" width="959" height="1268"/>
<g transform="translate(32 32)">
<text class="title" x="0" y="23" font-size="24">Storage repair cascade</text>
<text class="name" x="0" y="47" font-size="13">Failed: racks A, B</text>
<text class="prose" x="0" y="71" font-size="14">13 blocks missing: 8 rebuilt in 3 waves, 5 stuck under this method</text>
<text class="prose" x="0" y="92" font-size="14">16 blocks fetched, 11 across racks (each block counts once)</text>
<rect class="survivor" x="0" y="112" width="139" height="24" rx="5"/>
<text class="name" x="7" y="129" font-size="13">survivor</text>
<text class="note" x="78" y="128" font-size="11">its rack</text>
<rect class="rebuilt" x="149" y="112" width="158" height="24" rx="5"/>
<rect class="badge" x="153" y="116" width="16" height="16" rx="8"/>
<text class="wave_number" x="158" y="128" font-size="10">1</text>
<text class="name" x="176" y="129" font-size="13">rebuilt</text>
<text class="note" x="239" y="128" font-size="11">in wave 1</text>
<rect class="stuck" x="317" y="112" width="54" height="24" rx="5"/>
<text class="name" x="324" y="129" font-size="13">stuck</text>
<rect class="unread" x="381" y="112" width="139" height="24" rx="5"/>
<text class="name" x="388" y="129" font-size="13">survivor</text>
<text class="note" x="459" y="128" font-size="11">not read</text>
<path class="cross_rack" d="M0 154C13 154 13 154 26 154"/>
<text class="caption" x="32" y="158" font-size="12">read from another rack</text>
<path class="same_rack" d="M185 154C198 154 198 154 211 154"/>
<text class="caption" x="217" y="158" font-size="12">read within the rack</text>
<path class="cross_rack_again" d="M357 154C370 154 370 154 383 154"/>
<text class="caption" x="389" y="158" font-size="12">dotted: already fetched</text>
<path class="unlocks" d="M549 154C562 154 562 154 575 154"/>
<text class="caption" x="581" y="158" font-size="12">unlocks a repair in the next wave</text>
<rect class="band" x="0" y="194" width="224" height="568" rx="12"/>
<text class="heading" x="12" y="222" font-size="16">Wave 1</text>
<text class="caption" x="12" y="240" font-size="12">4 repairs, 9 new fetches</text>
<rect class="band" x="252" y="194" width="244" height="568" rx="12"/>
<text class="heading" x="264" y="222" font-size="16">Wave 2</text>
<text class="caption" x="264" y="240" font-size="12">2 repairs, 4 new fetches</text>
<rect class="band" x="524" y="194" width="244" height="568" rx="12"/>
<text class="heading" x="536" y="222" font-size="16">Wave 3</text>
<text class="caption" x="536" y="240" font-size="12">2 repairs, 3 new fetches</text>
<rect class="panel" x="12" y="254" width="200" height="122" rx="10"/>
<text class="name" x="22" y="276" font-size="13">d-col1</text>
<text class="note" x="121" y="275" font-size="11">3 cross-rack</text>
<rect class="survivor" x="22" y="286" width="44" height="24" rx="5"/>
<text class="name" x="29" y="303" font-size="13">d4</text>
<text class="note" x="52" y="302" font-size="11">C</text>
<path class="cross_rack" d="M66 298C85 298 85 326 104 326"/>
<rect class="survivor" x="22" y="314" width="44" height="24" rx="5"/>
<text class="name" x="29" y="331" font-size="13">d7</text>
<text class="note" x="52" y="330" font-size="11">E</text>
<path class="cross_rack" d="M66 326C85 326 85 326 104 326"/>
<rect class="survivor" x="22" y="342" width="44" height="24" rx="5"/>
<text class="name" x="29" y="359" font-size="13">q1</text>
<text class="note" x="52" y="358" font-size="11">D</text>
<path class="cross_rack" d="M66 354C85 354 85 326 104 326"/>
<circle class="parity_sign" cx="113" cy="326" r="9"/>
<path class="parity_sign" d="M104 326h18M113 317v18"/>
<path class="rebuilds" d="M122 326C130 326 130 326 138 326"/>
<rect class="rebuilt" x="138" y="314" width="64" height="24" rx="5"/>
<rect class="badge" x="142" y="318" width="16" height="16" rx="8"/>
<text class="wave_number" x="147" y="330" font-size="10">1</text>
<text class="name" x="165" y="331" font-size="13">d1</text>
<text class="note" x="188" y="330" font-size="11">A</text>
<rect class="panel" x="12" y="388" width="200" height="122" rx="10"/>
<text class="name" x="22" y="410" font-size="13">d-row4</text>
<text class="note" x="121" y="409" font-size="11">3 cross-rack</text>
<rect class="survivor" x="22" y="420" width="44" height="24" rx="5"/>
<text class="name" x="29" y="437" font-size="13">q1</text>
<text class="note" x="52" y="436" font-size="11">D</text>
<path class="cross_rack_again" d="M66 432C85 432 85 460 104 460"/>
<rect class="survivor" x="22" y="448" width="44" height="24" rx="5"/>
<text class="name" x="29" y="465" font-size="13">q3</text>
<text class="note" x="52" y="464" font-size="11">E</text>
<path class="cross_rack" d="M66 460C85 460 85 460 104 460"/>
<rect class="survivor" x="22" y="476" width="44" height="24" rx="5"/>
<text class="name" x="29" y="493" font-size="13">pq</text>
<text class="note" x="52" y="492" font-size="11">C</text>
<path class="cross_rack" d="M66 488C85 488 85 460 104 460"/>
<circle class="parity_sign" cx="113" cy="460" r="9"/>
<path class="parity_sign" d="M104 460h18M113 451v18"/>
<path class="rebuilds" d="M122 460C130 460 130 460 138 460"/>
<rect class="rebuilt" x="138" y="448" width="64" height="24" rx="5"/>
<rect class="badge" x="142" y="452" width="16" height="16" rx="8"/>
<text class="wave_number" x="147" y="464" font-size="10">1</text>
<text class="name" x="165" y="465" font-size="13">q2</text>
<text class="note" x="188" y="464" font-size="11">A</text>
<rect class="panel" x="12" y="522" width="200" height="122" rx="10"/>
<text class="name" x="22" y="544" font-size="13">d-col4</text>
<text class="note" x="121" y="543" font-size="11">3 cross-rack</text>
<rect class="survivor" x="22" y="554" width="44" height="24" rx="5"/>
<text class="name" x="29" y="571" font-size="13">p1</text>
<text class="note" x="52" y="570" font-size="11">D</text>
<path class="cross_rack" d="M66 566C85 566 85 594 104 594"/>
<rect class="survivor" x="22" y="582" width="44" height="24" rx="5"/>
<text class="name" x="29" y="599" font-size="13">p2</text>
<text class="note" x="52" y="598" font-size="11">E</text>
<path class="cross_rack" d="M66 594C85 594 85 594 104 594"/>
<rect class="survivor" x="22" y="610" width="44" height="24" rx="5"/>
<text class="name" x="29" y="627" font-size="13">pq</text>
<text class="note" x="52" y="626" font-size="11">C</text>
<path class="cross_rack_again" d="M66 622C85 622 85 594 104 594"/>
<circle class="parity_sign" cx="113" cy="594" r="9"/>
<path class="parity_sign" d="M104 594h18M113 585v18"/>
<path class="rebuilds" d="M122 594C130 594 130 594 138 594"/>
<rect class="rebuilt" x="138" y="582" width="64" height="24" rx="5"/>
<rect class="badge" x="142" y="586" width="16" height="16" rx="8"/>
<text class="wave_number" x="147" y="598" font-size="10">1</text>
<text class="name" x="165" y="599" font-size="13">p3</text>
<text class="note" x="188" y="598" font-size="11">B</text>
<rect class="panel" x="12" y="656" width="200" height="94" rx="10"/>
<text class="name" x="22" y="678" font-size="13">e-row3</text>
<text class="note" x="121" y="677" font-size="11">2 cross-rack</text>
<rect class="survivor" x="22" y="688" width="44" height="24" rx="5"/>
<text class="name" x="29" y="705" font-size="13">s1</text>
<text class="note" x="52" y="704" font-size="11">E</text>
<path class="cross_rack" d="M66 700C85 700 85 714 104 714"/>
<rect class="survivor" x="22" y="716" width="44" height="24" rx="5"/>
<text class="name" x="29" y="733" font-size="13">s2</text>
<text class="note" x="52" y="732" font-size="11">C</text>
<path class="cross_rack" d="M66 728C85 728 85 714 104 714"/>
<circle class="parity_sign" cx="113" cy="714" r="9"/>
<path class="parity_sign" d="M104 714h18M113 705v18"/>
<path class="rebuilds" d="M122 714C130 714 130 714 138 714"/>
<rect class="rebuilt" x="138" y="702" width="64" height="24" rx="5"/>
<rect class="badge" x="142" y="706" width="16" height="16" rx="8"/>
<text class="wave_number" x="147" y="718" font-size="10">1</text>
<text class="name" x="165" y="719" font-size="13">rs</text>
<text class="note" x="188" y="718" font-size="11">B</text>
<rect class="panel" x="264" y="282" width="220" height="122" rx="10"/>
<text class="name" x="274" y="304" font-size="13">d-row1</text>
<text class="note" x="393" y="303" font-size="11">2 cross-rack</text>
<rect class="rebuilt" x="274" y="314" width="64" height="24" rx="5"/>
<rect class="badge" x="278" y="318" width="16" height="16" rx="8"/>
<text class="wave_number" x="283" y="330" font-size="10">1</text>
<text class="name" x="301" y="331" font-size="13">d1</text>
<text class="note" x="324" y="330" font-size="11">A</text>
<path class="same_rack" d="M338 326C357 326 357 354 376 354"/>
<rect class="survivor" x="274" y="342" width="64" height="24" rx="5"/>
<text class="name" x="281" y="359" font-size="13">d3</text>
<text class="note" x="324" y="358" font-size="11">C</text>
<path class="cross_rack" d="M338 354C357 354 357 354 376 354"/>
<rect class="survivor" x="274" y="370" width="64" height="24" rx="5"/>
<text class="name" x="281" y="387" font-size="13">p1</text>
<text class="note" x="324" y="386" font-size="11">D</text>
<path class="cross_rack_again" d="M338 382C357 382 357 354 376 354"/>
<circle class="parity_sign" cx="385" cy="354" r="9"/>
<path class="parity_sign" d="M376 354h18M385 345v18"/>
<path class="rebuilds" d="M394 354C402 354 402 354 410 354"/>
<rect class="rebuilt" x="410" y="342" width="64" height="24" rx="5"/>
<rect class="badge" x="414" y="346" width="16" height="16" rx="8"/>
<text class="wave_number" x="419" y="358" font-size="10">2</text>
<text class="name" x="437" y="359" font-size="13">d2</text>
<text class="note" x="460" y="358" font-size="11">A</text>
<rect class="panel" x="264" y="494" width="220" height="122" rx="10"/>
<text class="name" x="274" y="516" font-size="13">d-row3</text>
<text class="note" x="393" y="515" font-size="11">2 cross-rack</text>
<rect class="survivor" x="274" y="526" width="64" height="24" rx="5"/>
<text class="name" x="281" y="543" font-size="13">d7</text>
<text class="note" x="324" y="542" font-size="11">E</text>
<path class="cross_rack_again" d="M338 538C357 538 357 566 376 566"/>
<rect class="survivor" x="274" y="554" width="64" height="24" rx="5"/>
<text class="name" x="281" y="571" font-size="13">d8</text>
<text class="note" x="324" y="570" font-size="11">D</text>
<path class="cross_rack" d="M338 566C357 566 357 566 376 566"/>
<rect class="rebuilt" x="274" y="582" width="64" height="24" rx="5"/>
<rect class="badge" x="278" y="586" width="16" height="16" rx="8"/>
<text class="wave_number" x="283" y="598" font-size="10">1</text>
<text class="name" x="301" y="599" font-size="13">p3</text>
<text class="note" x="324" y="598" font-size="11">B</text>
<path class="same_rack" d="M338 594C357 594 357 566 376 566"/>
<circle class="parity_sign" cx="385" cy="566" r="9"/>
<path class="parity_sign" d="M376 566h18M385 557v18"/>
<path class="rebuilds" d="M394 566C402 566 402 566 410 566"/>
<rect class="rebuilt" x="410" y="554" width="64" height="24" rx="5"/>
<rect class="badge" x="414" y="558" width="16" height="16" rx="8"/>
<text class="wave_number" x="419" y="570" font-size="10">2</text>
<text class="name" x="437" y="571" font-size="13">d9</text>
<text class="note" x="460" y="570" font-size="11">B</text>
<rect class="panel" x="536" y="310" width="220" height="122" rx="10"/>
<text class="name" x="546" y="332" font-size="13">d-col2</text>
<text class="note" x="665" y="331" font-size="11">1 cross-rack</text>
<rect class="rebuilt" x="546" y="342" width="64" height="24" rx="5"/>
<rect class="badge" x="550" y="346" width="16" height="16" rx="8"/>
<text class="wave_number" x="555" y="358" font-size="10">2</text>
<text class="name" x="573" y="359" font-size="13">d2</text>
<text class="note" x="596" y="358" font-size="11">A</text>
<path class="same_rack" d="M610 354C629 354 629 382 648 382"/>
<rect class="survivor" x="546" y="370" width="64" height="24" rx="5"/>
<text class="name" x="553" y="387" font-size="13">d8</text>
<text class="note" x="596" y="386" font-size="11">D</text>
<path class="cross_rack_again" d="M610 382C629 382 629 382 648 382"/>
<rect class="rebuilt" x="546" y="398" width="64" height="24" rx="5"/>
<rect class="badge" x="550" y="402" width="16" height="16" rx="8"/>
<text class="wave_number" x="555" y="414" font-size="10">1</text>
<text class="name" x="573" y="415" font-size="13">q2</text>
<text class="note" x="596" y="414" font-size="11">A</text>
<path class="same_rack" d="M610 410C629 410 629 382 648 382"/>
<circle class="parity_sign" cx="657" cy="382" r="9"/>
<path class="parity_sign" d="M648 382h18M657 373v18"/>
<path class="rebuilds" d="M666 382C674 382 674 382 682 382"/>
<rect class="rebuilt" x="682" y="370" width="64" height="24" rx="5"/>
<rect class="badge" x="686" y="374" width="16" height="16" rx="8"/>
<text class="wave_number" x="691" y="386" font-size="10">3</text>
<text class="name" x="709" y="387" font-size="13">d5</text>
<text class="note" x="732" y="386" font-size="11">A</text>
<rect class="panel" x="536" y="494" width="220" height="122" rx="10"/>
<text class="name" x="546" y="516" font-size="13">d-col3</text>
<text class="note" x="665" y="515" font-size="11">2 cross-rack</text>
<rect class="survivor" x="546" y="526" width="64" height="24" rx="5"/>
<text class="name" x="553" y="543" font-size="13">d3</text>
<text class="note" x="596" y="542" font-size="11">C</text>
<path class="cross_rack_again" d="M610 538C629 538 629 566 648 566"/>
<rect class="rebuilt" x="546" y="554" width="64" height="24" rx="5"/>
<rect class="badge" x="550" y="558" width="16" height="16" rx="8"/>
<text class="wave_number" x="555" y="570" font-size="10">2</text>
<text class="name" x="573" y="571" font-size="13">d9</text>
<text class="note" x="596" y="570" font-size="11">B</text>
<path class="same_rack" d="M610 566C629 566 629 566 648 566"/>
<rect class="survivor" x="546" y="582" width="64" height="24" rx="5"/>
<text class="name" x="553" y="599" font-size="13">q3</text>
<text class="note" x="596" y="598" font-size="11">E</text>
<path class="cross_rack_again" d="M610 594C629 594 629 566 648 566"/>
<circle class="parity_sign" cx="657" cy="566" r="9"/>
<path class="parity_sign" d="M648 566h18M657 557v18"/>
<path class="rebuilds" d="M666 566C674 566 674 566 682 566"/>
<rect class="rebuilt" x="682" y="554" width="64" height="24" rx="5"/>
<rect class="badge" x="686" y="558" width="16" height="16" rx="8"/>
<text class="wave_number" x="691" y="570" font-size="10">3</text>
<text class="name" x="709" y="571" font-size="13">d6</text>
<text class="note" x="732" y="570" font-size="11">B</text>
<path class="unlocks" d="M202 326C238 326 238 326 274 326"/>
<path class="unlocks" d="M202 594C238 594 238 594 274 594"/>
<path class="unlocks" d="M474 354C510 354 510 354 546 354"/>
<path class="unlocks" d="M474 566C510 566 510 566 546 566"/>
<text class="heading" x="0" y="810" font-size="16">Stuck under this method</text>
<text class="caption" x="0" y="828" font-size="12">No group here has exactly one member missing, so repair from one group at a time stops.</text>
<text class="caption" x="0" y="846" font-size="12">Solving several groups together, or another copy, may still recover these blocks.</text>
<rect class="knot_panel" x="0" y="860" width="714" height="128" rx="10"/>
<text class="prose" x="16" y="890" font-size="14">Knot 1: 4 blocks bound by 4 groups</text>
<rect class="stuck" x="654" y="927" width="44" height="24" rx="5"/>
<text class="name" x="661" y="944" font-size="13">e1</text>
<text class="note" x="684" y="943" font-size="11">A</text>
<rect class="stuck" x="16" y="927" width="44" height="24" rx="5"/>
<text class="name" x="23" y="944" font-size="13">e4</text>
<text class="note" x="46" y="943" font-size="11">A</text>
<rect class="stuck" x="335" y="948" width="44" height="24" rx="5"/>
<text class="name" x="342" y="965" font-size="13">e2</text>
<text class="note" x="365" y="964" font-size="11">B</text>
<rect class="stuck" x="335" y="906" width="44" height="24" rx="5"/>
<text class="name" x="342" y="923" font-size="13">e3</text>
<text class="note" x="365" y="922" font-size="11">B</text>
<rect class="group" x="435" y="948" width="163" height="24" rx="12"/>
<text class="name" x="442" y="965" font-size="13">e-row1</text>
<text class="note" x="497" y="964" font-size="11">2 of 3 missing</text>
<rect class="group" x="116" y="906" width="163" height="24" rx="12"/>
<text class="name" x="123" y="923" font-size="13">e-row2</text>
<text class="note" x="178" y="922" font-size="11">2 of 3 missing</text>
<rect class="group" x="435" y="906" width="163" height="24" rx="12"/>
<text class="name" x="442" y="923" font-size="13">e-col1</text>
<text class="note" x="497" y="922" font-size="11">2 of 3 missing</text>
<rect class="group" x="116" y="948" width="163" height="24" rx="12"/>
<text class="name" x="123" y="965" font-size="13">e-col2</text>
<text class="note" x="178" y="964" font-size="11">2 of 3 missing</text>
<path class="binds" d="M598 960C626 960 626 939 654 939"/>
<path class="binds" d="M379 960C407 960 407 960 435 960"/>
<path class="binds" d="M279 918C307 918 307 918 335 918"/>
<path class="binds" d="M60 939C88 939 88 918 116 918"/>
<path class="binds" d="M598 918C626 918 626 939 654 939"/>
<path class="binds" d="M379 918C407 918 407 918 435 918"/>
<path class="binds" d="M279 960C307 960 307 960 335 960"/>
<path class="binds" d="M60 939C88 939 88 960 116 960"/>
<rect class="knot_panel" x="726" y="860" width="169" height="86" rx="10"/>
<text class="prose" x="742" y="890" font-size="14">In no parity group</text>
<rect class="stuck" x="742" y="906" width="52" height="24" rx="5"/>
<text class="name" x="749" y="923" font-size="13">tmp</text>
<text class="note" x="780" y="922" font-size="11">A</text>
<text class="heading" x="0" y="1036" font-size="16">Racks</text>
<rect class="failed_panel" x="0" y="1050" width="352" height="71" rx="10"/>
<text class="name" x="12" y="1075" font-size="13">A (failed)</text>
<rect class="rebuilt" x="12" y="1085" width="50" height="24" rx="5"/>
<rect class="badge" x="16" y="1089" width="16" height="16" rx="8"/>
<text class="wave_number" x="21" y="1101" font-size="10">1</text>
<text class="name" x="39" y="1102" font-size="13">d1</text>
<rect class="rebuilt" x="67" y="1085" width="50" height="24" rx="5"/>
<rect class="badge" x="71" y="1089" width="16" height="16" rx="8"/>
<text class="wave_number" x="76" y="1101" font-size="10">2</text>
<text class="name" x="94" y="1102" font-size="13">d2</text>
<rect class="rebuilt" x="122" y="1085" width="50" height="24" rx="5"/>
<rect class="badge" x="126" y="1089" width="16" height="16" rx="8"/>
<text class="wave_number" x="131" y="1101" font-size="10">3</text>
<text class="name" x="149" y="1102" font-size="13">d5</text>
<rect class="rebuilt" x="177" y="1085" width="50" height="24" rx="5"/>
<rect class="badge" x="181" y="1089" width="16" height="16" rx="8"/>
<text class="wave_number" x="186" y="1101" font-size="10">1</text>
<text class="name" x="204" y="1102" font-size="13">q2</text>
<rect class="stuck" x="232" y="1085" width="30" height="24" rx="5"/>
<text class="name" x="239" y="1102" font-size="13">e1</text>
<rect class="stuck" x="267" y="1085" width="30" height="24" rx="5"/>
<text class="name" x="274" y="1102" font-size="13">e4</text>
<rect class="stuck" x="302" y="1085" width="38" height="24" rx="5"/>
<text class="name" x="309" y="1102" font-size="13">tmp</text>
<rect class="failed_panel" x="364" y="1050" width="309" height="71" rx="10"/>
<text class="name" x="376" y="1075" font-size="13">B (failed)</text>
<rect class="rebuilt" x="376" y="1085" width="50" height="24" rx="5"/>
<rect class="badge" x="380" y="1089" width="16" height="16" rx="8"/>
<text class="wave_number" x="385" y="1101" font-size="10">3</text>
<text class="name" x="403" y="1102" font-size="13">d6</text>
<rect class="rebuilt" x="431" y="1085" width="50" height="24" rx="5"/>
<rect class="badge" x="435" y="1089" width="16" height="16" rx="8"/>
<text class="wave_number" x="440" y="1101" font-size="10">2</text>
<text class="name" x="458" y="1102" font-size="13">d9</text>
<rect class="rebuilt" x="486" y="1085" width="50" height="24" rx="5"/>
<rect class="badge" x="490" y="1089" width="16" height="16" rx="8"/>
<text class="wave_number" x="495" y="1101" font-size="10">1</text>
<text class="name" x="513" y="1102" font-size="13">p3</text>
<rect class="stuck" x="541" y="1085" width="30" height="24" rx="5"/>
<text class="name" x="548" y="1102" font-size="13">e2</text>
<rect class="stuck" x="576" y="1085" width="30" height="24" rx="5"/>
<text class="name" x="583" y="1102" font-size="13">e3</text>
<rect class="rebuilt" x="611" y="1085" width="50" height="24" rx="5"/>
<rect class="badge" x="615" y="1089" width="16" height="16" rx="8"/>
<text class="wave_number" x="620" y="1101" font-size="10">1</text>
<text class="name" x="638" y="1102" font-size="13">rs</text>
<rect class="panel" x="685" y="1050" width="194" height="71" rx="10"/>
<text class="name" x="697" y="1075" font-size="13">C</text>
<rect class="survivor" x="697" y="1085" width="30" height="24" rx="5"/>
<text class="name" x="704" y="1102" font-size="13">d3</text>
<rect class="survivor" x="732" y="1085" width="30" height="24" rx="5"/>
<text class="name" x="739" y="1102" font-size="13">d4</text>
<rect class="survivor" x="767" y="1085" width="30" height="24" rx="5"/>
<text class="name" x="774" y="1102" font-size="13">pq</text>
<rect class="unread" x="802" y="1085" width="30" height="24" rx="5"/>
<text class="name" x="809" y="1102" font-size="13">r1</text>
<rect class="survivor" x="837" y="1085" width="30" height="24" rx="5"/>
<text class="name" x="844" y="1102" font-size="13">s2</text>
<rect class="panel" x="0" y="1133" width="159" height="71" rx="10"/>
<text class="name" x="12" y="1158" font-size="13">D</text>
<rect class="survivor" x="12" y="1168" width="30" height="24" rx="5"/>
<text class="name" x="19" y="1185" font-size="13">p1</text>
<rect class="survivor" x="47" y="1168" width="30" height="24" rx="5"/>
<text class="name" x="54" y="1185" font-size="13">d8</text>
<rect class="survivor" x="82" y="1168" width="30" height="24" rx="5"/>
<text class="name" x="89" y="1185" font-size="13">q1</text>
<rect class="unread" x="117" y="1168" width="30" height="24" rx="5"/>
<text class="name" x="124" y="1185" font-size="13">r2</text>
<rect class="panel" x="171" y="1133" width="159" height="71" rx="10"/>
<text class="name" x="183" y="1158" font-size="13">E</text>
<rect class="survivor" x="183" y="1168" width="30" height="24" rx="5"/>
<text class="name" x="190" y="1185" font-size="13">p2</text>
<rect class="survivor" x="218" y="1168" width="30" height="24" rx="5"/>
<text class="name" x="225" y="1185" font-size="13">d7</text>
<rect class="survivor" x="253" y="1168" width="30" height="24" rx="5"/>
<text class="name" x="260" y="1185" font-size="13">q3</text>
<rect class="survivor" x="288" y="1168" width="30" height="24" rx="5"/>
<text class="name" x="295" y="1185" font-size="13">s1</text>
</g>
</svg>
