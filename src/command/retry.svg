<svg xmlns="http://www.w3.org/2000/svg" width="636.4" height="680.0" viewBox="0 0 636.4 680.0" font-family="Helvetica, Arial, sans-serif">
<rect width="100%" height="100%" fill="#f7f9fc"/>
<text x="28.0" y="46.7" text-anchor="start" font-size="22.0" font-weight="700" fill="#1c2838">Checkout paths</text>
<text x="28.0" y="71.2" text-anchor="start" font-size="12.0" font-weight="400" fill="#5d6b7c">4 sessions, 11 events, 2 reached pay (50.0%). Showing 3 of 4 steps and 13 of 15 moves.</text>
<text x="28.0" y="89.2" text-anchor="start" font-size="12.0" font-weight="400" fill="#5d6b7c">Only each shown step&#39;s loop, ending and strongest routes are drawn.</text>
<text x="28.0" y="107.2" text-anchor="start" font-size="12.0" font-weight="400" fill="#5d6b7c">Sessions that end at hidden steps: 1</text>
<path d="M28.0,129.0H45.2" fill="none" stroke="#3f6fa8" stroke-width="3.0"/><polygon points="45.2,124.0 54.0,129.0 45.2,134.0" fill="#3f6fa8"/>
<text x="60.0" y="133.2" text-anchor="start" font-size="12.0" font-weight="400" fill="#1c2838">Moved on</text>
<path d="M126.4,129.0H143.6" fill="none" stroke="#8348c2" stroke-width="3.0"/><polygon points="143.6,124.0 152.4,129.0 143.6,134.0" fill="#8348c2"/>
<text x="158.4" y="133.2" text-anchor="start" font-size="12.0" font-weight="400" fill="#1c2838">Either order</text>
<path d="M248.0,129.0H265.2" fill="none" stroke="#b3690a" stroke-width="3.0"/><polygon points="265.2,124.0 274.0,129.0 265.2,134.0" fill="#b3690a"/>
<text x="280.0" y="133.2" text-anchor="start" font-size="12.0" font-weight="400" fill="#1c2838">Went back or tried again</text>
<path d="M444.9,129.0H462.1" fill="none" stroke="#c53d3d" stroke-width="3.0"/><polygon points="462.1,124.0 470.9,129.0 462.1,134.0" fill="#c53d3d"/>
<text x="476.9" y="133.2" text-anchor="start" font-size="12.0" font-weight="400" fill="#1c2838">Left</text>
<path d="M515.6,129.0H532.8" fill="none" stroke="#1d7f4a" stroke-width="3.0"/><polygon points="532.8,124.0 541.6,129.0 532.8,134.0" fill="#1d7f4a"/>
<text x="547.6" y="133.2" text-anchor="start" font-size="12.0" font-weight="400" fill="#1c2838">Finished</text>
<g transform="translate(131.9 165.0)">
<g><title>pay → declined: 2</title>
<path d="M189.0,343.0V357.0V373.0V391.0V407.0V408.6" fill="none" stroke="#3f6fa8" stroke-width="9.0"/><polygon points="197.0,408.6 189.0,421.0 181.0,408.6" fill="#3f6fa8"/>
<rect x="179.4" y="373.0" width="19.2" height="18.0" rx="9" fill="#eaf1fa" stroke="none" stroke-width="1.5"/>
<text x="189.0" y="386.2" text-anchor="middle" font-size="12.0" font-weight="700" fill="#3f6fa8">2</text>
</g>
<g><title>declined → pay: 2</title>
<path d="M159.8,421.0V407.0V391.0V373.0V357.0V355.4" fill="none" stroke="#b3690a" stroke-width="9.0"/><polygon points="151.8,355.4 159.8,343.0 167.8,355.4" fill="#b3690a"/>
<rect x="150.2" y="373.0" width="19.2" height="18.0" rx="9" fill="#fdf3e1" stroke="none" stroke-width="1.5"/>
<text x="159.8" y="386.2" text-anchor="middle" font-size="12.0" font-weight="700" fill="#b3690a">2</text>
</g>
<g><title>cart → pay: 2</title>
<path d="M174.4,213.0V227.0V243.0V261.0V277.0V278.6" fill="none" stroke="#3f6fa8" stroke-width="9.0"/><polygon points="182.4,278.6 174.4,291.0 166.4,278.6" fill="#3f6fa8"/>
<rect x="164.8" y="243.0" width="19.2" height="18.0" rx="9" fill="#eaf1fa" stroke="none" stroke-width="1.5"/>
<text x="174.4" y="256.2" text-anchor="middle" font-size="12.0" font-weight="700" fill="#3f6fa8">2</text>
</g>
<g><title>(start) → cart: 3</title>
<path d="M174.4,83.0V97.0V113.0V131.0V147.0V147.5" fill="none" stroke="#3f6fa8" stroke-width="10.8"/><polygon points="183.3,147.5 174.4,161.0 165.5,147.5" fill="#3f6fa8"/>
<rect x="164.8" y="113.0" width="19.2" height="18.0" rx="9" fill="#eaf1fa" stroke="none" stroke-width="1.5"/>
<text x="174.4" y="126.2" text-anchor="middle" font-size="12.0" font-weight="700" fill="#3f6fa8">3</text>
</g>
<rect x="102.6" y="14.0" width="143.5" height="69.0" rx="9" fill="#eaf1fa" stroke="#3f6fa8" stroke-width="1.5"/>
<text x="174.4" y="35.8" text-anchor="middle" font-size="15.0" font-weight="700" fill="#3f6fa8">Start</text>
<text x="174.4" y="52.7" text-anchor="middle" font-size="12.0" font-weight="400" fill="#5d6b7c">4 sessions</text>
<text x="174.4" y="69.7" text-anchor="middle" font-size="12.0" font-weight="400" fill="#5d6b7c">1 hidden departure</text>
<g><title>cart → cart: 1</title>
<path d="M107.7,200.0H90.7a13,13 0 0 1 0,-26H96.7" fill="none" stroke="#b3690a" stroke-width="6.6"/><polygon points="96.7,167.2 107.7,174.0 96.7,180.8" fill="#b3690a"/>
<rect x="14.0" y="178.0" width="55.7" height="18.0" rx="9" fill="#fdf3e1" stroke="none" stroke-width="1.5"/>
<text x="41.8" y="191.2" text-anchor="middle" font-size="12.0" font-weight="700" fill="#b3690a">1 again</text>
</g>
<g><title>cart → (end): 1</title>
<path d="M241.1,187.0H268.2" fill="none" stroke="#c53d3d" stroke-width="6.6"/><polygon points="268.2,180.2 279.1,187.0 268.2,193.8" fill="#c53d3d"/>
<rect x="281.1" y="178.0" width="48.5" height="18.0" rx="9" fill="#fdecec" stroke="none" stroke-width="1.5"/>
<text x="305.4" y="191.2" text-anchor="middle" font-size="12.0" font-weight="700" fill="#c53d3d">1 left</text>
</g>
<rect x="107.7" y="161.0" width="133.4" height="52.0" rx="9" fill="#ffffff" stroke="#1c2838" stroke-width="1.5"/>
<text x="174.4" y="182.8" text-anchor="middle" font-size="15.0" font-weight="700" fill="#1c2838">cart</text>
<text x="174.4" y="199.7" text-anchor="middle" font-size="12.0" font-weight="400" fill="#5d6b7c">4 visits, 1 repeat</text>
<g><title>pay → (end): 2</title>
<path d="M244.7,317.0H270.3" fill="none" stroke="#1d7f4a" stroke-width="9.0"/><polygon points="270.3,309.0 282.7,317.0 270.3,325.0" fill="#1d7f4a"/>
<rect x="284.7" y="308.0" width="73.9" height="18.0" rx="9" fill="#e5f5ec" stroke="none" stroke-width="1.5"/>
<text x="321.7" y="321.2" text-anchor="middle" font-size="12.0" font-weight="700" fill="#1d7f4a">2 finished</text>
</g>
<rect x="104.1" y="291.0" width="140.6" height="52.0" rx="9" fill="#e5f5ec" stroke="#1d7f4a" stroke-width="1.5"/>
<text x="174.4" y="312.8" text-anchor="middle" font-size="15.0" font-weight="700" fill="#1d7f4a">pay</text>
<text x="174.4" y="329.7" text-anchor="middle" font-size="12.0" font-weight="400" fill="#5d6b7c">4 visits, 2 repeats</text>
<rect x="119.4" y="421.0" width="110.0" height="52.0" rx="9" fill="#ffffff" stroke="#1c2838" stroke-width="1.5"/>
<text x="174.4" y="442.8" text-anchor="middle" font-size="15.0" font-weight="700" fill="#1c2838">declined</text>
<text x="174.4" y="459.7" text-anchor="middle" font-size="12.0" font-weight="400" fill="#5d6b7c">2 visits</text>
</g>
</svg>
