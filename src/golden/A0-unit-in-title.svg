<svg xmlns="http://www.w3.org/2000/svg" viewBox="0 0 964 476" font-family="Helvetica, Arial, 'Liberation Sans', sans-serif">
<title>A0 · Make pump</title>
<desc>Drawn by Four Sided Process Sheets</desc>
<rect width="964" height="476" fill="#fff"/>
<g font-size="24" text-anchor="start" fill="#1f2a37"><text x="32" y="55">A0 · Make pump</text></g><a href="A-0.svg#A0"><g font-size="14" text-anchor="start" fill="#0b57d0"><text x="32" y="82">↑ Detail of box A0 on sheet A-0</text></g></a>
<rect x="32" y="104" width="900" height="304" fill="none" stroke="#b9c1cc"/>
<g class="diagram" transform="translate(309 124)">
<a href="A1.svg"><g class="box" id="A1"><rect x="88" y="88" width="170" height="88" fill="#e4eefc" stroke="#1f2a37" stroke-width="2"/><g font-size="16" text-anchor="middle" fill="#1f2a37"><text x="173" y="132">Mark at 5 mW</text></g><g font-size="13" text-anchor="end" fill="#0b57d0"><text x="246" y="165">A1</text></g></g>
</a>
</g>
<g class="footer" transform="translate(32 428)">
<g class="arrow"><title>Input (left)</title><path d="M0,8 L15,8" fill="none" stroke="#1b7a4b" stroke-width="2"/><polygon points="26,8 15,4 15,12" fill="#1b7a4b"/></g>
<g font-size="13" text-anchor="start" fill="#566272"><text x="32" y="11">Input (left)</text></g><g class="arrow"><title>Rule (top)</title><path d="M109,8 L124,8" fill="none" stroke="#1d5fb8" stroke-width="2"/><polygon points="135,8 124,4 124,12" fill="#1d5fb8"/></g>
<g font-size="13" text-anchor="start" fill="#566272"><text x="141" y="11">Rule (top)</text></g><g class="arrow"><title>Output (right)</title><path d="M217,8 L232,8" fill="none" stroke="#1f2a37" stroke-width="2"/><polygon points="243,8 232,4 232,12" fill="#1f2a37"/></g>
<g font-size="13" text-anchor="start" fill="#566272"><text x="249" y="11">Output (right)</text></g><g class="arrow"><title>Equipment (bottom)</title><path d="M344,8 L359,8" fill="none" stroke="#96600a" stroke-width="2"/><polygon points="370,8 359,4 359,12" fill="#96600a"/></g>
<g font-size="13" text-anchor="start" fill="#566272"><text x="376" y="11">Equipment (bottom)</text></g><g class="arrow"><title>Feedback</title><path d="M509,8 L524,8" fill="none" stroke="#8246af" stroke-width="2"/><polygon points="535,8 524,4 524,12" fill="#8246af"/></g>
<g font-size="13" text-anchor="start" fill="#566272"><text x="541" y="11">Feedback</text></g></g>
</svg>
