<svg xmlns="http://www.w3.org/2000/svg" width="925" height="938" viewBox="0 0 925 938">
<title>Storage repair cascade</title>
<style>
  .page { fill: #f7f5f0 }
  .band { fill: #ece9e1 }
  .panel { fill: #fff; stroke: #dcd8ce }
  .failed_panel { fill: #fff; stroke: #4a5560; stroke-width: 1.5 }
  .knot_panel { fill: #fffafa; stroke: #e5b4bd }
  .group { fill: #eee9df; stroke: #4a5560 }
  .unread { fill: #f4f5f6; stroke: #d0d5da }
  .survivor { fill: #dfeafa; stroke: #7d9fcf }
  .rebuilt { fill: #c9eedf; stroke: #16866a; stroke-width: 1.4 }
  .stuck { fill: #fde3e6; stroke: #c23552; stroke-width: 1.4; stroke-dasharray: 4 2.5 }
  .badge { fill: #116e57 }
  path { fill: none; stroke-width: 1.6 }
  .cross_rack, .cross_rack_again { stroke: #dd7a0b }
  .same_rack, .same_rack_again { stroke: #4a5560 }
  .cross_rack_again, .same_rack_again { stroke-dasharray: 2 3 }
  .rebuilds, .unlocks { stroke: #16866a; stroke-width: 2.2 }
  .parity_sign { fill: #fff; stroke: #1f2933; stroke-width: 1.5 }
  .binds { stroke: #c23552 }
  text { fill: #1f2933; font-family: Helvetica, Arial, "Liberation Sans", sans-serif }
  .name, .note, .wave_number { font-family: Menlo, "DejaVu Sans Mono", Consolas, monospace }
  .title, .heading, .name, .wave_number { font-weight: bold }
  .caption, .note { fill: #525e6a }
  .wave_number { fill: #fff }
</style>
<style>
  .gone { fill: #fff; stroke: #8a949e; stroke-dasharray: 2 3 }
  .warning { fill: #fff3c4; stroke: #b58500 }
</style>
<rect class="page" width="925" height="938"/>
<g transform="translate(32 32)">
<text class="title" x="0" y="23" font-size="24">Storage repair cascade</text>
<text class="name" x="0" y="47" font-size="13">Failed: rack A</text>
<text class="prose" x="0" y="71" font-size="14">5 blocks missing: 5 rebuilt in 3 waves, 0 stuck under this method</text>
<text class="prose" x="0" y="92" font-size="14">9 blocks fetched, 8 across racks (each block counts once)</text>
<text class="prose" x="0" y="113" font-size="14">Spare room: 4 moved, 2 of them crowded, 1 with no room</text>
<rect class="survivor" x="0" y="133" width="139" height="24" rx="5"/>
<text class="name" x="7" y="150" font-size="13">survivor</text>
<text class="note" x="78" y="149" font-size="11">its rack</text>
<rect class="rebuilt" x="149" y="133" width="158" height="24" rx="5"/>
<rect class="badge" x="153" y="137" width="16" height="16" rx="8"/>
<text class="wave_number" x="158" y="149" font-size="10">1</text>
<text class="name" x="176" y="150" font-size="13">rebuilt</text>
<text class="note" x="239" y="149" font-size="11">in wave 1</text>
<rect class="stuck" x="317" y="133" width="54" height="24" rx="5"/>
<text class="name" x="324" y="150" font-size="13">stuck</text>
<rect class="unread" x="381" y="133" width="139" height="24" rx="5"/>
<text class="name" x="388" y="150" font-size="13">survivor</text>
<text class="note" x="459" y="149" font-size="11">not read</text>
<path class="cross_rack" d="M0 175C13 175 13 175 26 175"/>
<text class="caption" x="32" y="179" font-size="12">read from another rack</text>
<path class="same_rack" d="M185 175C198 175 198 175 211 175"/>
<text class="caption" x="217" y="179" font-size="12">read within the rack</text>
<path class="cross_rack_again" d="M357 175C370 175 370 175 383 175"/>
<text class="caption" x="389" y="179" font-size="12">dotted: already fetched</text>
<path class="unlocks" d="M549 175C562 175 562 175 575 175"/>
<text class="caption" x="581" y="179" font-size="12">unlocks a repair in the next wave</text>
<rect class="rebuilt" x="0" y="193" width="209" height="24" rx="5"/>
<rect class="badge" x="4" y="197" width="16" height="16" rx="8"/>
<text class="wave_number" x="9" y="209" font-size="10">1</text>
<text class="name" x="27" y="210" font-size="13">moved</text>
<text class="note" x="74" y="209" font-size="11">old rack → new rack</text>
<rect class="gone" x="219" y="193" width="154" height="24" rx="5"/>
<text class="name" x="226" y="210" font-size="13">gone</text>
<text class="note" x="265" y="209" font-size="11">to its new rack</text>
<rect class="warning" x="383" y="193" width="102" height="23" rx="3"/>
<text class="note" x="387" y="208" font-size="11">crowds: groups</text>
<text class="caption" x="491" y="208" font-size="12">these already had a member in the new rack</text>
<rect class="band" x="0" y="249" width="251" height="373" rx="12"/>
<text class="heading" x="12" y="277" font-size="16">Wave 1</text>
<text class="caption" x="12" y="295" font-size="12">2 repairs, 4 new fetches</text>
<rect class="band" x="279" y="249" width="271" height="373" rx="12"/>
<text class="heading" x="291" y="277" font-size="16">Wave 2</text>
<text class="caption" x="291" y="295" font-size="12">2 repairs, 3 new fetches</text>
<rect class="band" x="578" y="249" width="244" height="373" rx="12"/>
<text class="heading" x="590" y="277" font-size="16">Wave 3</text>
<text class="caption" x="590" y="295" font-size="12">1 repair, 2 new fetches</text>
<rect class="panel" x="12" y="309" width="227" height="94" rx="10"/>
<text class="name" x="22" y="331" font-size="13">g1</text>
<text class="note" x="148" y="330" font-size="11">2 cross-rack</text>
<rect class="survivor" x="22" y="341" width="44" height="24" rx="5"/>
<text class="name" x="29" y="358" font-size="13">b1</text>
<text class="note" x="52" y="357" font-size="11">B</text>
<path class="cross_rack" d="M66 353C85 353 85 367 104 367"/>
<rect class="survivor" x="22" y="369" width="44" height="24" rx="5"/>
<text class="name" x="29" y="386" font-size="13">c1</text>
<text class="note" x="52" y="385" font-size="11">C</text>
<path class="cross_rack" d="M66 381C85 381 85 367 104 367"/>
<circle class="parity_sign" cx="113" cy="367" r="9"/>
<path class="parity_sign" d="M104 367h18M113 358v18"/>
<path class="rebuilds" d="M122 367C130 367 130 367 138 367"/>
<rect class="rebuilt" x="138" y="355" width="91" height="24" rx="5"/>
<rect class="badge" x="142" y="359" width="16" height="16" rx="8"/>
<text class="wave_number" x="147" y="371" font-size="10">1</text>
<text class="name" x="165" y="372" font-size="13">a1</text>
<text class="note" x="188" y="371" font-size="11">A → E</text>
<rect class="panel" x="12" y="443" width="227" height="125" rx="10"/>
<rect class="warning" x="22" y="535" width="76" height="23" rx="3"/>
<text class="note" x="26" y="550" font-size="11">crowds: g4</text>
<text class="name" x="22" y="465" font-size="13">g2</text>
<text class="note" x="148" y="464" font-size="11">2 cross-rack</text>
<rect class="survivor" x="22" y="475" width="44" height="24" rx="5"/>
<text class="name" x="29" y="492" font-size="13">b2</text>
<text class="note" x="52" y="491" font-size="11">B</text>
<path class="cross_rack" d="M66 487C85 487 85 501 104 501"/>
<rect class="survivor" x="22" y="503" width="44" height="24" rx="5"/>
<text class="name" x="29" y="520" font-size="13">d1</text>
<text class="note" x="52" y="519" font-size="11">D</text>
<path class="cross_rack" d="M66 515C85 515 85 501 104 501"/>
<circle class="parity_sign" cx="113" cy="501" r="9"/>
<path class="parity_sign" d="M104 501h18M113 492v18"/>
<path class="rebuilds" d="M122 501C130 501 130 501 138 501"/>
<rect class="rebuilt" x="138" y="489" width="91" height="24" rx="5"/>
<rect class="badge" x="142" y="493" width="16" height="16" rx="8"/>
<text class="wave_number" x="147" y="505" font-size="10">1</text>
<text class="name" x="165" y="506" font-size="13">a2</text>
<text class="note" x="188" y="505" font-size="11">A → C</text>
<rect class="panel" x="291" y="323" width="247" height="122" rx="10"/>
<text class="name" x="301" y="345" font-size="13">g3</text>
<text class="note" x="447" y="344" font-size="11">3 cross-rack</text>
<rect class="rebuilt" x="301" y="355" width="64" height="24" rx="5"/>
<rect class="badge" x="305" y="359" width="16" height="16" rx="8"/>
<text class="wave_number" x="310" y="371" font-size="10">1</text>
<text class="name" x="328" y="372" font-size="13">a1</text>
<text class="note" x="351" y="371" font-size="11">E</text>
<path class="cross_rack" d="M365 367C384 367 384 395 403 395"/>
<rect class="survivor" x="301" y="383" width="64" height="24" rx="5"/>
<text class="name" x="308" y="400" font-size="13">c2</text>
<text class="note" x="351" y="399" font-size="11">C</text>
<path class="cross_rack" d="M365 395C384 395 384 395 403 395"/>
<rect class="survivor" x="301" y="411" width="64" height="24" rx="5"/>
<text class="name" x="308" y="428" font-size="13">d1</text>
<text class="note" x="351" y="427" font-size="11">D</text>
<path class="cross_rack_again" d="M365 423C384 423 384 395 403 395"/>
<circle class="parity_sign" cx="412" cy="395" r="9"/>
<path class="parity_sign" d="M403 395h18M412 386v18"/>
<path class="rebuilds" d="M421 395C429 395 429 395 437 395"/>
<rect class="rebuilt" x="437" y="383" width="91" height="24" rx="5"/>
<rect class="badge" x="441" y="387" width="16" height="16" rx="8"/>
<text class="wave_number" x="446" y="399" font-size="10">2</text>
<text class="name" x="464" y="400" font-size="13">a3</text>
<text class="note" x="487" y="399" font-size="11">A → B</text>
<rect class="panel" x="291" y="457" width="247" height="153" rx="10"/>
<rect class="warning" x="301" y="577" width="76" height="23" rx="3"/>
<text class="note" x="305" y="592" font-size="11">crowds: g4</text>
<text class="name" x="301" y="479" font-size="13">g4</text>
<text class="note" x="447" y="478" font-size="11">1 cross-rack</text>
<rect class="rebuilt" x="301" y="489" width="64" height="24" rx="5"/>
<rect class="badge" x="305" y="493" width="16" height="16" rx="8"/>
<text class="wave_number" x="310" y="505" font-size="10">1</text>
<text class="name" x="328" y="506" font-size="13">a2</text>
<text class="note" x="351" y="505" font-size="11">C</text>
<path class="same_rack" d="M365 501C384 501 384 529 403 529"/>
<rect class="survivor" x="301" y="517" width="64" height="24" rx="5"/>
<text class="name" x="308" y="534" font-size="13">b1</text>
<text class="note" x="351" y="533" font-size="11">B</text>
<path class="cross_rack_again" d="M365 529C384 529 384 529 403 529"/>
<rect class="survivor" x="301" y="545" width="64" height="24" rx="5"/>
<text class="name" x="308" y="562" font-size="13">c2</text>
<text class="note" x="351" y="561" font-size="11">C</text>
<path class="same_rack_again" d="M365 557C384 557 384 529 403 529"/>
<circle class="parity_sign" cx="412" cy="529" r="9"/>
<path class="parity_sign" d="M403 529h18M412 520v18"/>
<path class="rebuilds" d="M421 529C429 529 429 529 437 529"/>
<rect class="rebuilt" x="437" y="517" width="91" height="24" rx="5"/>
<rect class="badge" x="441" y="521" width="16" height="16" rx="8"/>
<text class="wave_number" x="446" y="533" font-size="10">2</text>
<text class="name" x="464" y="534" font-size="13">a4</text>
<text class="note" x="487" y="533" font-size="11">A → C</text>
<rect class="panel" x="590" y="404" width="220" height="94" rx="10"/>
<text class="name" x="600" y="426" font-size="13">g5</text>
<text class="note" x="719" y="425" font-size="11">2 cross-rack</text>
<rect class="rebuilt" x="600" y="436" width="64" height="24" rx="5"/>
<rect class="badge" x="604" y="440" width="16" height="16" rx="8"/>
<text class="wave_number" x="609" y="452" font-size="10">2</text>
<text class="name" x="627" y="453" font-size="13">a3</text>
<text class="note" x="650" y="452" font-size="11">B</text>
<path class="cross_rack" d="M664 448C683 448 683 462 702 462"/>
<rect class="rebuilt" x="600" y="464" width="64" height="24" rx="5"/>
<rect class="badge" x="604" y="468" width="16" height="16" rx="8"/>
<text class="wave_number" x="609" y="480" font-size="10">2</text>
<text class="name" x="627" y="481" font-size="13">a4</text>
<text class="note" x="650" y="480" font-size="11">C</text>
<path class="cross_rack" d="M664 476C683 476 683 462 702 462"/>
<circle class="parity_sign" cx="711" cy="462" r="9"/>
<path class="parity_sign" d="M702 462h18M711 453v18"/>
<path class="rebuilds" d="M720 462C728 462 728 462 736 462"/>
<rect class="rebuilt" x="736" y="450" width="64" height="24" rx="5"/>
<rect class="badge" x="740" y="454" width="16" height="16" rx="8"/>
<text class="wave_number" x="745" y="466" font-size="10">3</text>
<text class="name" x="763" y="467" font-size="13">a5</text>
<text class="note" x="786" y="466" font-size="11">A</text>
<path class="unlocks" d="M229 367C265 367 265 367 301 367"/>
<path class="unlocks" d="M229 501C265 501 265 501 301 501"/>
<path class="unlocks" d="M528 395C564 395 564 448 600 448"/>
<path class="unlocks" d="M528 529C564 529 564 476 600 476"/>
<text class="heading" x="0" y="670" font-size="16">Racks</text>
<rect class="failed_panel" x="0" y="684" width="350" height="71" rx="10"/>
<text class="name" x="12" y="709" font-size="13">A (failed)</text>
<rect class="gone" x="12" y="719" width="64" height="24" rx="5"/>
<text class="name" x="19" y="736" font-size="13">a1</text>
<text class="note" x="42" y="735" font-size="11">to E</text>
<rect class="gone" x="81" y="719" width="64" height="24" rx="5"/>
<text class="name" x="88" y="736" font-size="13">a2</text>
<text class="note" x="111" y="735" font-size="11">to C</text>
<rect class="gone" x="150" y="719" width="64" height="24" rx="5"/>
<text class="name" x="157" y="736" font-size="13">a3</text>
<text class="note" x="180" y="735" font-size="11">to B</text>
<rect class="gone" x="219" y="719" width="64" height="24" rx="5"/>
<text class="name" x="226" y="736" font-size="13">a4</text>
<text class="note" x="249" y="735" font-size="11">to C</text>
<rect class="rebuilt" x="288" y="719" width="50" height="24" rx="5"/>
<rect class="badge" x="292" y="723" width="16" height="16" rx="8"/>
<text class="wave_number" x="297" y="735" font-size="10">3</text>
<text class="name" x="315" y="736" font-size="13">a5</text>
<rect class="panel" x="362" y="684" width="192" height="89" rx="10"/>
<text class="name" x="374" y="709" font-size="13">B</text>
<text class="caption" x="374" y="727" font-size="12">Spare room used: 1 of 1</text>
<rect class="rebuilt" x="374" y="737" width="98" height="24" rx="5"/>
<rect class="badge" x="378" y="741" width="16" height="16" rx="8"/>
<text class="wave_number" x="383" y="753" font-size="10">2</text>
<text class="name" x="401" y="754" font-size="13">a3</text>
<text class="note" x="424" y="753" font-size="11">from A</text>
<rect class="survivor" x="477" y="737" width="30" height="24" rx="5"/>
<text class="name" x="484" y="754" font-size="13">b1</text>
<rect class="survivor" x="512" y="737" width="30" height="24" rx="5"/>
<text class="name" x="519" y="754" font-size="13">b2</text>
<rect class="panel" x="566" y="684" width="295" height="89" rx="10"/>
<text class="name" x="578" y="709" font-size="13">C</text>
<text class="caption" x="578" y="727" font-size="12">Spare room used: 2 of 2</text>
<rect class="rebuilt" x="578" y="737" width="98" height="24" rx="5"/>
<rect class="badge" x="582" y="741" width="16" height="16" rx="8"/>
<text class="wave_number" x="587" y="753" font-size="10">1</text>
<text class="name" x="605" y="754" font-size="13">a2</text>
<text class="note" x="628" y="753" font-size="11">from A</text>
<rect class="rebuilt" x="681" y="737" width="98" height="24" rx="5"/>
<rect class="badge" x="685" y="741" width="16" height="16" rx="8"/>
<text class="wave_number" x="690" y="753" font-size="10">2</text>
<text class="name" x="708" y="754" font-size="13">a4</text>
<text class="note" x="731" y="753" font-size="11">from A</text>
<rect class="survivor" x="784" y="737" width="30" height="24" rx="5"/>
<text class="name" x="791" y="754" font-size="13">c1</text>
<rect class="survivor" x="819" y="737" width="30" height="24" rx="5"/>
<text class="name" x="826" y="754" font-size="13">c2</text>
<rect class="panel" x="0" y="785" width="54" height="71" rx="10"/>
<text class="name" x="12" y="810" font-size="13">D</text>
<rect class="survivor" x="12" y="820" width="30" height="24" rx="5"/>
<text class="name" x="19" y="837" font-size="13">d1</text>
<rect class="panel" x="66" y="785" width="174" height="89" rx="10"/>
<text class="name" x="78" y="810" font-size="13">E</text>
<text class="caption" x="78" y="828" font-size="12">Spare room used: 1 of 1</text>
<rect class="rebuilt" x="78" y="838" width="98" height="24" rx="5"/>
<rect class="badge" x="82" y="842" width="16" height="16" rx="8"/>
<text class="wave_number" x="87" y="854" font-size="10">1</text>
<text class="name" x="105" y="855" font-size="13">a1</text>
<text class="note" x="128" y="854" font-size="11">from A</text>
</g>
</svg>
