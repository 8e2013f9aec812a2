<svg xmlns="http://www.w3.org/2000/svg" width="786.7" height="1464.9" viewBox="0 0 786.7 1464.9" font-family="Helvetica, Arial, sans-serif">
<rect width="100%" height="100%" fill="#f7f9fc"/>
<text x="28.0" y="46.7" text-anchor="start" font-size="22.0" font-weight="700" fill="#1c2838">Checkout paths</text>
<text x="28.0" y="71.2" text-anchor="start" font-size="12.0" font-weight="400" fill="#5d6b7c">5,000 sessions, 21,318 events, 2,629 reached confirmed (52.6%). Showing 9 of 9 steps and 25,960 of 26,318 moves.</text>
<text x="28.0" y="89.2" text-anchor="start" font-size="12.0" font-weight="400" fill="#5d6b7c">Counts below 195 are hidden, apart from each shown step&#39;s loop, ending and strongest routes.</text>
<path d="M28.0,111.0H45.2" fill="none" stroke="#3f6fa8" stroke-width="3.0"/><polygon points="45.2,106.0 54.0,111.0 45.2,116.0" fill="#3f6fa8"/>
<text x="60.0" y="115.2" text-anchor="start" font-size="12.0" font-weight="400" fill="#1c2838">Moved on</text>
<path d="M126.4,111.0H143.6" fill="none" stroke="#8348c2" stroke-width="3.0"/><polygon points="143.6,106.0 152.4,111.0 143.6,116.0" fill="#8348c2"/>
<text x="158.4" y="115.2" text-anchor="start" font-size="12.0" font-weight="400" fill="#1c2838">Either order</text>
<path d="M248.0,111.0H265.2" fill="none" stroke="#b3690a" stroke-width="3.0"/><polygon points="265.2,106.0 274.0,111.0 265.2,116.0" fill="#b3690a"/>
<text x="280.0" y="115.2" text-anchor="start" font-size="12.0" font-weight="400" fill="#1c2838">Went back or tried again</text>
<path d="M444.9,111.0H462.1" fill="none" stroke="#c53d3d" stroke-width="3.0"/><polygon points="462.1,106.0 470.9,111.0 462.1,116.0" fill="#c53d3d"/>
<text x="476.9" y="115.2" text-anchor="start" font-size="12.0" font-weight="400" fill="#1c2838">Left</text>
<path d="M515.6,111.0H532.8" fill="none" stroke="#1d7f4a" stroke-width="3.0"/><polygon points="532.8,106.0 541.6,111.0 532.8,116.0" fill="#1d7f4a"/>
<text x="547.6" y="115.2" text-anchor="start" font-size="12.0" font-weight="400" fill="#1c2838">Finished</text>
<text x="28.0" y="1391.2" text-anchor="start" font-size="15.0" font-weight="700" fill="#8348c2">In either order</text>
<text x="28.0" y="1411.1" text-anchor="start" font-size="12.0" font-weight="400" fill="#1c2838">address then delivery in 2,303 sessions, and delivery then address in 1,016</text>
<text x="28.0" y="1429.1" text-anchor="start" font-size="12.0" font-weight="400" fill="#1c2838">delivery then help in 57 sessions, and help then delivery in 25</text>
<g transform="translate(28.0 147.0)">
<g><title>delivery → help: 57</title>
<path d="M301.2,814.1V828.1C301.2,846.7 417.3,846.7 417.3,865.3V883.3C417.3,897.9 450.4,897.9 450.4,912.6V918.4" fill="none" stroke="#8348c2" stroke-width="1.9"/><polygon points="454.9,918.4 450.4,926.6 445.9,918.4" fill="#8348c2"/>
<rect x="404.1" y="865.3" width="26.4" height="18.0" rx="9" fill="#f3ecfb" stroke="none" stroke-width="1.5"/>
<text x="417.3" y="878.5" text-anchor="middle" font-size="12.0" font-weight="700" fill="#8348c2">57</text>
</g>
<g><title>(start) → address: 195</title>
<path d="M271.2,83.0V97.0C271.2,122.4 50.3,122.4 50.3,147.7V165.7V181.7V261.7V319.6V337.6V375.4V455.4V485.6V503.6C50.3,521.6 125.9,521.6 125.9,539.7V544.9" fill="none" stroke="#3f6fa8" stroke-width="2.9"/><polygon points="130.8,544.9 125.9,553.7 121.0,544.9" fill="#3f6fa8"/>
<rect x="33.5" y="147.7" width="33.6" height="18.0" rx="9" fill="#eaf1fa" stroke="none" stroke-width="1.5"/>
<text x="50.3" y="160.9" text-anchor="middle" font-size="12.0" font-weight="700" fill="#3f6fa8">195</text>
</g>
<g><title>sign in → delivery: 298</title>
<path d="M376.6,441.4V455.4C376.6,470.5 405.3,470.5 405.3,485.6V503.6V539.7V636.7V666.7V684.7C405.3,716.4 279.5,716.4 279.5,748.1V753.0" fill="none" stroke="#3f6fa8" stroke-width="3.3"/><polygon points="284.7,753.0 279.5,762.1 274.3,753.0" fill="#3f6fa8"/>
<rect x="388.5" y="485.6" width="33.6" height="18.0" rx="9" fill="#eaf1fa" stroke="none" stroke-width="1.5"/>
<text x="405.3" y="498.8" text-anchor="middle" font-size="12.0" font-weight="700" fill="#3f6fa8">298</text>
</g>
<g><title>declined → payment: 312</title>
<path d="M471.1,1120.4V1106.4C471.1,1086.5 380.8,1086.5 380.8,1066.5V1048.5C380.8,1029.0 284.9,1029.0 284.9,1009.6V996.1" fill="none" stroke="#b3690a" stroke-width="3.4"/><polygon points="279.7,996.1 284.9,987.1 290.1,996.1" fill="#b3690a"/>
<rect x="364.0" y="1048.5" width="33.6" height="18.0" rx="9" fill="#fdf3e1" stroke="none" stroke-width="1.5"/>
<text x="380.8" y="1061.7" text-anchor="middle" font-size="12.0" font-weight="700" fill="#b3690a">312</text>
</g>
<g><title>payment → declined: 540</title>
<path d="M265.0,987.1V1009.6C265.0,1029.0 337.2,1029.0 337.2,1048.5V1066.5C337.2,1086.5 451.3,1086.5 451.3,1106.4V1110.9" fill="none" stroke="#3f6fa8" stroke-width="4.2"/><polygon points="456.9,1110.9 451.3,1120.4 445.7,1110.9" fill="#3f6fa8"/>
<rect x="320.4" y="1048.5" width="33.6" height="18.0" rx="9" fill="#eaf1fa" stroke="none" stroke-width="1.5"/>
<text x="337.2" y="1061.7" text-anchor="middle" font-size="12.0" font-weight="700" fill="#3f6fa8">540</text>
</g>
<g><title>coupon → cart: 637</title>
<path d="M564.0,389.4V375.4C564.0,356.5 491.7,356.5 491.7,337.6V319.6C491.7,290.7 387.4,290.7 387.4,261.7V257.5" fill="none" stroke="#b3690a" stroke-width="4.5"/><polygon points="381.6,257.5 387.4,247.7 393.1,257.5" fill="#b3690a"/>
<rect x="474.9" y="319.6" width="33.6" height="18.0" rx="9" fill="#fdf3e1" stroke="none" stroke-width="1.5"/>
<text x="491.7" y="332.8" text-anchor="middle" font-size="12.0" font-weight="700" fill="#b3690a">637</text>
</g>
<g><title>cart → coupon: 637</title>
<path d="M366.9,247.7V261.7C366.9,290.7 448.1,290.7 448.1,319.6V337.6C448.1,356.5 543.4,356.5 543.4,375.4V379.7" fill="none" stroke="#3f6fa8" stroke-width="4.5"/><polygon points="549.2,379.7 543.4,389.4 537.7,379.7" fill="#3f6fa8"/>
<rect x="431.3" y="319.6" width="33.6" height="18.0" rx="9" fill="#eaf1fa" stroke="none" stroke-width="1.5"/>
<text x="448.1" y="332.8" text-anchor="middle" font-size="12.0" font-weight="700" fill="#3f6fa8">637</text>
</g>
<g><title>sign in → address: 640</title>
<path d="M243.4,441.4V455.4V485.6V503.6V539.7V543.9" fill="none" stroke="#3f6fa8" stroke-width="4.5"/><polygon points="249.1,543.9 243.4,553.7 237.6,543.9" fill="#3f6fa8"/>
<rect x="226.6" y="485.6" width="33.6" height="18.0" rx="9" fill="#eaf1fa" stroke="none" stroke-width="1.5"/>
<text x="243.4" y="498.8" text-anchor="middle" font-size="12.0" font-weight="700" fill="#3f6fa8">640</text>
</g>
<g><title>cart → delivery: 796</title>
<path d="M408.1,247.7V261.7C408.1,290.7 708.9,290.7 708.9,319.6V337.6V375.4V455.4V485.6V503.6V539.7V636.7V666.7V684.7C708.9,716.4 299.6,716.4 299.6,748.1V752.1" fill="none" stroke="#3f6fa8" stroke-width="5.0"/><polygon points="305.6,752.1 299.6,762.1 293.7,752.1" fill="#3f6fa8"/>
<rect x="692.1" y="319.6" width="33.6" height="18.0" rx="9" fill="#eaf1fa" stroke="none" stroke-width="1.5"/>
<text x="708.9" y="332.8" text-anchor="middle" font-size="12.0" font-weight="700" fill="#3f6fa8">796</text>
</g>
<g><title>delivery → address: 1016</title>
<path d="M259.0,762.1V748.1C259.0,716.4 295.5,716.4 295.5,684.7V666.7C295.5,651.7 263.0,651.7 263.0,636.7V633.0" fill="none" stroke="#8348c2" stroke-width="5.5"/><polygon points="256.8,633.0 263.0,622.7 269.3,633.0" fill="#8348c2"/>
<rect x="273.2" y="666.7" width="44.6" height="18.0" rx="9" fill="#f3ecfb" stroke="none" stroke-width="1.5"/>
<text x="295.5" y="679.9" text-anchor="middle" font-size="12.0" font-weight="700" fill="#8348c2">1,016</text>
</g>
<g><title>address → payment: 1016</title>
<path d="M186.2,622.7V636.7V666.7V684.7V748.1V828.1V865.3V883.3V912.6V924.8" fill="none" stroke="#3f6fa8" stroke-width="5.5"/><polygon points="192.4,924.8 186.2,935.1 179.9,924.8" fill="#3f6fa8"/>
<rect x="163.9" y="666.7" width="44.6" height="18.0" rx="9" fill="#eaf1fa" stroke="none" stroke-width="1.5"/>
<text x="186.2" y="679.9" text-anchor="middle" font-size="12.0" font-weight="700" fill="#3f6fa8">1,016</text>
</g>
<g><title>cart → sign in: 1035</title>
<path d="M319.9,247.7V261.7V319.6V337.6V375.4V379.0" fill="none" stroke="#3f6fa8" stroke-width="5.6"/><polygon points="326.2,379.0 319.9,389.4 313.6,379.0" fill="#3f6fa8"/>
<rect x="297.6" y="319.6" width="44.6" height="18.0" rx="9" fill="#eaf1fa" stroke="none" stroke-width="1.5"/>
<text x="319.9" y="332.8" text-anchor="middle" font-size="12.0" font-weight="700" fill="#3f6fa8">1,035</text>
</g>
<g><title>cart → address: 1595</title>
<path d="M265.5,247.7V261.7C265.5,290.7 84.1,290.7 84.1,319.6V337.6C84.1,356.5 83.4,356.5 83.4,375.4V455.4V485.6V503.6C83.4,521.6 146.7,521.6 146.7,539.7V542.6" fill="none" stroke="#3f6fa8" stroke-width="6.7"/><polygon points="153.5,542.6 146.7,553.7 139.8,542.6" fill="#3f6fa8"/>
<rect x="61.7" y="319.6" width="44.6" height="18.0" rx="9" fill="#eaf1fa" stroke="none" stroke-width="1.5"/>
<text x="84.1" y="332.8" text-anchor="middle" font-size="12.0" font-weight="700" fill="#3f6fa8">1,595</text>
</g>
<g><title>delivery → payment: 2022</title>
<path d="M251.5,814.1V828.1V865.3V883.3V912.6V923.6" fill="none" stroke="#3f6fa8" stroke-width="7.4"/><polygon points="258.7,923.6 251.5,935.1 244.3,923.6" fill="#3f6fa8"/>
<rect x="229.2" y="865.3" width="44.6" height="18.0" rx="9" fill="#eaf1fa" stroke="none" stroke-width="1.5"/>
<text x="251.5" y="878.5" text-anchor="middle" font-size="12.0" font-weight="700" fill="#3f6fa8">2,022</text>
</g>
<g><title>address → delivery: 2303</title>
<path d="M240.3,622.7V636.7C240.3,651.7 240.8,651.7 240.8,666.7V684.7C240.8,716.4 236.4,716.4 236.4,748.1V750.3" fill="none" stroke="#8348c2" stroke-width="7.9"/><polygon points="243.8,750.3 236.4,762.1 228.9,750.3" fill="#8348c2"/>
<rect x="218.5" y="666.7" width="44.6" height="18.0" rx="9" fill="#f3ecfb" stroke="none" stroke-width="1.5"/>
<text x="240.8" y="679.9" text-anchor="middle" font-size="12.0" font-weight="700" fill="#8348c2">2,303</text>
</g>
<g><title>payment → confirmed: 2629</title>
<path d="M211.4,987.1V1009.6V1048.5V1066.5V1106.4V1116.9" fill="none" stroke="#3f6fa8" stroke-width="8.4"/><polygon points="219.0,1116.9 211.4,1128.9 203.7,1116.9" fill="#3f6fa8"/>
<rect x="189.0" y="1048.5" width="44.6" height="18.0" rx="9" fill="#eaf1fa" stroke="none" stroke-width="1.5"/>
<text x="211.4" y="1061.7" text-anchor="middle" font-size="12.0" font-weight="700" fill="#3f6fa8">2,629</text>
</g>
<g><title>(start) → cart: 4584</title>
<path d="M336.4,83.0V97.0V147.7V165.7V181.7V182.3" fill="none" stroke="#3f6fa8" stroke-width="10.8"/><polygon points="345.3,182.3 336.4,195.7 327.5,182.3" fill="#3f6fa8"/>
<rect x="314.1" y="147.7" width="44.6" height="18.0" rx="9" fill="#eaf1fa" stroke="none" stroke-width="1.5"/>
<text x="336.4" y="160.9" text-anchor="middle" font-size="12.0" font-weight="700" fill="#3f6fa8">4,584</text>
</g>
<rect x="253.8" y="14.0" width="165.1" height="69.0" rx="9" fill="#eaf1fa" stroke="#3f6fa8" stroke-width="1.5"/>
<text x="336.4" y="35.8" text-anchor="middle" font-size="15.0" font-weight="700" fill="#3f6fa8">Start</text>
<text x="336.4" y="52.7" text-anchor="middle" font-size="12.0" font-weight="400" fill="#5d6b7c">5,000 sessions</text>
<text x="336.4" y="69.7" text-anchor="middle" font-size="12.0" font-weight="400" fill="#5d6b7c">221 hidden departures</text>
<g><title>cart → (end): 1158</title>
<path d="M426.6,221.7H454.1" fill="none" stroke="#c53d3d" stroke-width="5.8"/><polygon points="454.1,215.3 464.6,221.7 454.1,228.2" fill="#c53d3d"/>
<rect x="466.6" y="212.7" width="73.9" height="18.0" rx="9" fill="#fdecec" stroke="none" stroke-width="1.5"/>
<text x="503.6" y="225.9" text-anchor="middle" font-size="12.0" font-weight="700" fill="#c53d3d">1,158 left</text>
</g>
<rect x="246.1" y="195.7" width="180.5" height="52.0" rx="9" fill="#ffffff" stroke="#1c2838" stroke-width="1.5"/>
<text x="336.4" y="217.5" text-anchor="middle" font-size="15.0" font-weight="700" fill="#1c2838">cart</text>
<text x="336.4" y="234.4" text-anchor="middle" font-size="12.0" font-weight="400" fill="#5d6b7c">5,221 visits, 637 repeats</text>
<g><title>payment → payment: 222</title>
<path d="M122.1,974.1H105.1a13,13 0 0 1 0,-26H113.3" fill="none" stroke="#b3690a" stroke-width="3.0"/><polygon points="113.3,943.1 122.1,948.1 113.3,953.1" fill="#b3690a"/>
<rect x="14.0" y="952.1" width="70.1" height="18.0" rx="9" fill="#fdf3e1" stroke="none" stroke-width="1.5"/>
<text x="49.0" y="965.3" text-anchor="middle" font-size="12.0" font-weight="700" fill="#b3690a">222 again</text>
</g>
<g><title>payment → (end): 211</title>
<path d="M302.6,961.1H331.8" fill="none" stroke="#c53d3d" stroke-width="2.9"/><polygon points="331.8,956.1 340.6,961.1 331.8,966.0" fill="#c53d3d"/>
<rect x="342.6" y="952.1" width="62.9" height="18.0" rx="9" fill="#fdecec" stroke="none" stroke-width="1.5"/>
<text x="374.0" y="965.3" text-anchor="middle" font-size="12.0" font-weight="700" fill="#c53d3d">211 left</text>
</g>
<rect x="122.1" y="935.1" width="180.5" height="52.0" rx="9" fill="#ffffff" stroke="#1c2838" stroke-width="1.5"/>
<text x="212.3" y="956.8" text-anchor="middle" font-size="15.0" font-weight="700" fill="#1c2838">payment</text>
<text x="212.3" y="973.8" text-anchor="middle" font-size="12.0" font-weight="400" fill="#5d6b7c">3,602 visits, 567 repeats</text>
<g><title>delivery → (end): 422</title>
<path d="M318.1,788.1H346.8" fill="none" stroke="#c53d3d" stroke-width="3.8"/><polygon points="346.8,782.6 356.1,788.1 346.8,793.5" fill="#c53d3d"/>
<rect x="358.1" y="779.1" width="62.9" height="18.0" rx="9" fill="#fdecec" stroke="none" stroke-width="1.5"/>
<text x="389.6" y="792.3" text-anchor="middle" font-size="12.0" font-weight="700" fill="#c53d3d">422 left</text>
</g>
<rect x="208.1" y="762.1" width="110.0" height="52.0" rx="9" fill="#ffffff" stroke="#1c2838" stroke-width="1.5"/>
<text x="263.1" y="783.8" text-anchor="middle" font-size="15.0" font-weight="700" fill="#1c2838">delivery</text>
<text x="263.1" y="800.8" text-anchor="middle" font-size="12.0" font-weight="400" fill="#5d6b7c">3,517 visits</text>
<g><title>address → (end): 119</title>
<path d="M281.8,588.2H311.3" fill="none" stroke="#c53d3d" stroke-width="2.4"/><polygon points="311.3,583.5 319.8,588.2 311.3,592.9" fill="#c53d3d"/>
<rect x="321.8" y="579.2" width="62.9" height="18.0" rx="9" fill="#fdecec" stroke="none" stroke-width="1.5"/>
<text x="353.2" y="592.4" text-anchor="middle" font-size="12.0" font-weight="700" fill="#c53d3d">119 left</text>
</g>
<rect x="108.5" y="553.7" width="173.3" height="69.0" rx="9" fill="#ffffff" stroke="#1c2838" stroke-width="1.5"/>
<text x="195.1" y="575.4" text-anchor="middle" font-size="15.0" font-weight="700" fill="#1c2838">address</text>
<text x="195.1" y="592.4" text-anchor="middle" font-size="12.0" font-weight="400" fill="#5d6b7c">3,483 visits, 33 repeats</text>
<text x="195.1" y="609.4" text-anchor="middle" font-size="12.0" font-weight="400" fill="#5d6b7c">45 hidden departures</text>
<g><title>confirmed → (end): 2629</title>
<path d="M265.8,1154.9H291.8" fill="none" stroke="#1d7f4a" stroke-width="8.4"/><polygon points="291.8,1147.2 303.8,1154.9 291.8,1162.6" fill="#1d7f4a"/>
<rect x="305.8" y="1145.9" width="99.4" height="18.0" rx="9" fill="#e5f5ec" stroke="none" stroke-width="1.5"/>
<text x="355.5" y="1159.1" text-anchor="middle" font-size="12.0" font-weight="700" fill="#1d7f4a">2,629 finished</text>
</g>
<rect x="155.8" y="1128.9" width="110.0" height="52.0" rx="9" fill="#e5f5ec" stroke="#1d7f4a" stroke-width="1.5"/>
<text x="210.8" y="1150.7" text-anchor="middle" font-size="15.0" font-weight="700" fill="#1d7f4a">confirmed</text>
<text x="210.8" y="1167.6" text-anchor="middle" font-size="12.0" font-weight="400" fill="#5d6b7c">2,629 visits</text>
<g><title>sign in → sign in: 426</title>
<path d="M213.8,428.4H196.8a13,13 0 0 1 0,-26H204.5" fill="none" stroke="#b3690a" stroke-width="3.8"/><polygon points="204.5,396.9 213.8,402.4 204.5,407.8" fill="#b3690a"/>
<rect x="105.7" y="406.4" width="70.1" height="18.0" rx="9" fill="#fdf3e1" stroke="none" stroke-width="1.5"/>
<text x="140.8" y="419.6" text-anchor="middle" font-size="12.0" font-weight="700" fill="#b3690a">426 again</text>
</g>
<g><title>sign in → (end): 223</title>
<path d="M394.3,415.4H423.5" fill="none" stroke="#c53d3d" stroke-width="3.0"/><polygon points="423.5,410.4 432.3,415.4 423.5,420.4" fill="#c53d3d"/>
<rect x="434.3" y="406.4" width="62.9" height="18.0" rx="9" fill="#fdecec" stroke="none" stroke-width="1.5"/>
<text x="465.7" y="419.6" text-anchor="middle" font-size="12.0" font-weight="700" fill="#c53d3d">223 left</text>
</g>
<rect x="213.8" y="389.4" width="180.5" height="52.0" rx="9" fill="#ffffff" stroke="#1c2838" stroke-width="1.5"/>
<text x="304.1" y="411.1" text-anchor="middle" font-size="15.0" font-weight="700" fill="#1c2838">sign in</text>
<text x="304.1" y="428.1" text-anchor="middle" font-size="12.0" font-weight="400" fill="#5d6b7c">1,587 visits, 426 repeats</text>
<rect x="525.2" y="389.4" width="162.2" height="52.0" rx="9" fill="#ffffff" stroke="#1c2838" stroke-width="1.5"/>
<text x="606.3" y="411.1" text-anchor="middle" font-size="15.0" font-weight="700" fill="#1c2838">coupon</text>
<text x="606.3" y="428.1" text-anchor="middle" font-size="12.0" font-weight="400" fill="#5d6b7c">637 visits, 75 repeats</text>
<g><title>declined → (end): 195</title>
<path d="M595.4,1154.9H624.7" fill="none" stroke="#c53d3d" stroke-width="2.9"/><polygon points="624.7,1150.0 633.4,1154.9 624.7,1159.9" fill="#c53d3d"/>
<rect x="635.4" y="1145.9" width="62.9" height="18.0" rx="9" fill="#fdecec" stroke="none" stroke-width="1.5"/>
<text x="666.9" y="1159.1" text-anchor="middle" font-size="12.0" font-weight="700" fill="#c53d3d">195 left</text>
</g>
<rect x="433.2" y="1120.4" width="162.2" height="69.0" rx="9" fill="#ffffff" stroke="#1c2838" stroke-width="1.5"/>
<text x="514.3" y="1142.2" text-anchor="middle" font-size="15.0" font-weight="700" fill="#1c2838">declined</text>
<text x="514.3" y="1159.1" text-anchor="middle" font-size="12.0" font-weight="400" fill="#5d6b7c">540 visits, 62 repeats</text>
<text x="514.3" y="1176.1" text-anchor="middle" font-size="12.0" font-weight="400" fill="#5d6b7c">33 hidden departures</text>
<g><title>help → (end): 43</title>
<path d="M591.4,961.1H621.3" fill="none" stroke="#c53d3d" stroke-width="1.8"/><polygon points="621.3,956.7 629.4,961.1 621.3,965.4" fill="#c53d3d"/>
<rect x="631.4" y="952.1" width="55.7" height="18.0" rx="9" fill="#fdecec" stroke="none" stroke-width="1.5"/>
<text x="659.2" y="965.3" text-anchor="middle" font-size="12.0" font-weight="700" fill="#c53d3d">43 left</text>
</g>
<rect x="433.4" y="926.6" width="157.9" height="69.0" rx="9" fill="#ffffff" stroke="#1c2838" stroke-width="1.5"/>
<text x="512.4" y="948.3" text-anchor="middle" font-size="15.0" font-weight="700" fill="#1c2838">help</text>
<text x="512.4" y="965.3" text-anchor="middle" font-size="12.0" font-weight="400" fill="#5d6b7c">102 visits</text>
<text x="512.4" y="982.3" text-anchor="middle" font-size="12.0" font-weight="400" fill="#5d6b7c">59 hidden departures</text>
</g>
</svg>
