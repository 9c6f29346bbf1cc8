<svg xmlns='http://www.w3.org/2000/svg' width='794' height='1123' viewBox='0 0 794 1123' font-family='Helvetica, Arial, sans-serif' fill='#222'>
<title>Effects</title>
<style>@page { margin: 0 } @media print { svg { width: 100vw; height: 100vh } }</style>

<rect width='794' height='1123' fill='#fff'/>
<g transform='translate(40 40)'><g fill='none' stroke='#333' stroke-linecap='round' stroke-linejoin='round'><path d='M14 40H46M19 45h9m5 0h8M24 49h11' stroke='#888'/><path d='M22 78l14-18M25 84l9-12' stroke='#aaa'/><path d='M14 8V90a16 16 0 0 0 32 0V8' stroke-width='2'/>
<rect x='10' y='3' width='40' height='5' rx='2.5' fill='#fff' stroke-width='2'/></g><g transform='translate(1 112)'><text x='28' y='13' font-size='13' font-weight='400' text-anchor='middle'>colorless</text></g>
<g transform='translate(90 0)'><g fill='none' stroke='#333' stroke-linecap='round' stroke-linejoin='round'><path d='M14 40H46M19 45h9m5 0h8M24 49h11' stroke='#888'/><path d='M19 46h24M21 53h20M19 60h24M21 67h20M19 74h24M21 81h20M19 88h24M24 95h14'
  stroke='#aaa' stroke-width='3.5' stroke-dasharray='0 5.5'/><path d='M14 8V90a16 16 0 0 0 32 0V8' stroke-width='2'/>
<rect x='10' y='3' width='40' height='5' rx='2.5' fill='#fff' stroke-width='2'/></g><g transform='translate(9 112)'><text x='20' y='13' font-size='13' font-weight='400' text-anchor='middle'>cloudy</text></g>
</g>
<g transform='translate(180 0)'><g fill='none' stroke='#333' stroke-linecap='round' stroke-linejoin='round'><path d='M14 40H46M19 45h9m5 0h8M24 49h11' stroke='#888'/><circle cx='23' cy='92' r='2' fill='#fff'/><circle cx='35' cy='86' r='3' fill='#fff'/><circle cx='24' cy='75' r='4' fill='#fff'/><circle cx='38' cy='66' r='3' fill='#fff'/><circle cx='26' cy='56' r='4' fill='#fff'/><circle cx='37' cy='46' r='4' fill='#fff'/><circle cx='24' cy='31' r='3' fill='#fff'/><circle cx='35' cy='20' r='2' fill='#fff'/><path d='M14 8V90a16 16 0 0 0 32 0V8' stroke-width='2'/>
<rect x='10' y='3' width='40' height='5' rx='2.5' fill='#fff' stroke-width='2'/></g><g transform='translate(5 112)'><text x='24' y='13' font-size='13' font-weight='400' text-anchor='middle'>bubbles</text></g>
</g>
<g transform='translate(270 0)'><g fill='none' stroke='#333' stroke-linecap='round' stroke-linejoin='round'><path d='M14 40H46M19 45h9m5 0h8M24 49h11' stroke='#888'/><circle cx='26' cy='20' r='5' fill='#fff'/><circle cx='35' cy='21' r='5' fill='#fff'/><circle cx='21' cy='28' r='6' fill='#fff'/><circle cx='39' cy='29' r='6' fill='#fff'/><circle cx='30' cy='28' r='6' fill='#fff'/><circle cx='20' cy='37' r='5' fill='#fff'/><circle cx='40' cy='37' r='5' fill='#fff'/><circle cx='30' cy='37' r='6' fill='#fff'/><path d='M14 8V90a16 16 0 0 0 32 0V8' stroke-width='2'/>
<rect x='10' y='3' width='40' height='5' rx='2.5' fill='#fff' stroke-width='2'/></g><g transform='translate(14 112)'><text x='15' y='13' font-size='13' font-weight='400' text-anchor='middle'>foam</text></g>
</g>
<g transform='translate(360 0)'><g fill='none' stroke='#333' stroke-linecap='round' stroke-linejoin='round'><path d='M14 40H46M19 45h9m5 0h8M24 49h11' stroke='#888'/><path fill='#eee' d='M19 58q0-6 6-5q6-2 6 4q2 6-5 6q-7 2-7-5ZM30 73q0-6 6-5q7 0 5 6q0 6-6 4q-6 1-5-5Z
  M20 88q0-7 7-5q7-2 7 4q2 7-6 7q-8 1-8-6Z'/><path d='M14 8V90a16 16 0 0 0 32 0V8' stroke-width='2'/>
<rect x='10' y='3' width='40' height='5' rx='2.5' fill='#fff' stroke-width='2'/></g><g transform='translate(7 112)'><text x='23' y='13' font-size='13' font-weight='400' text-anchor='middle'>clumps</text></g>
</g>
<g transform='translate(450 0)'><g fill='none' stroke='#333' stroke-linecap='round' stroke-linejoin='round'><path d='M14 40H46M19 45h9m5 0h8M24 49h11' stroke='#888'/><path d='M14 88q8-6 16-2t16 0' stroke-width='2'/>
<path d='M20 92h22M23 96h16M26 101h10' stroke-width='2' stroke-dasharray='0 5'/><path d='M14 8V90a16 16 0 0 0 32 0V8' stroke-width='2'/>
<rect x='10' y='3' width='40' height='5' rx='2.5' fill='#fff' stroke-width='2'/></g><g transform='translate(1 112)'><text x='28' y='13' font-size='13' font-weight='400' text-anchor='middle'>sediment</text></g>
</g>
<g transform='translate(0 158)'><g fill='none' stroke='#333' stroke-linecap='round' stroke-linejoin='round'><path d='M14 40H46M19 45h9m5 0h8M24 49h11' stroke='#888'/><path d='M23 79l5 8l-5 8l-5-8ZM36 72l6 10l-6 10l-6-10ZM31 91l4 6l-4 6l-4-6Z' fill='#fff'/><path d='M14 8V90a16 16 0 0 0 32 0V8' stroke-width='2'/>
<rect x='10' y='3' width='40' height='5' rx='2.5' fill='#fff' stroke-width='2'/></g><g transform='translate(5 112)'><text x='25' y='13' font-size='13' font-weight='400' text-anchor='middle'>crystals</text></g>
<g transform='translate(90 0)'><g fill='none' stroke='#333' stroke-linecap='round' stroke-linejoin='round'><path d='M14 40H46M19 45h9m5 0h8M24 49h11' stroke='#888'/><path d='M14 53l13-13M14 66l26-26M27 66l19-19M40 66l6-6'/><path d='M14 66H46' stroke-width='2'/><path d='M14 8V90a16 16 0 0 0 32 0V8' stroke-width='2'/>
<rect x='10' y='3' width='40' height='5' rx='2.5' fill='#fff' stroke-width='2'/></g><g transform='translate(10 112)'><text x='19' y='13' font-size='13' font-weight='400' text-anchor='middle'>layers</text></g>
</g>
<g transform='translate(180 0)'><g fill='none' stroke='#333' stroke-linecap='round' stroke-linejoin='round'><path d='M14 40H46M19 45h9m5 0h8M24 49h11' stroke='#888'/><path d='M18 62q6-7 12 0t12 0M18 76q6-7 12 0t12 0M18 90q6-7 12 0t12 0' stroke-width='4'/>
<path d='M18 62q6-7 12 0t12 0M18 76q6-7 12 0t12 0M18 90q6-7 12 0t12 0' stroke='#fff' stroke-width='2'/><path d='M14 8V90a16 16 0 0 0 32 0V8' stroke-width='2'/>
<rect x='10' y='3' width='40' height='5' rx='2.5' fill='#fff' stroke-width='2'/></g><g transform='translate(20 112)'><text x='9' y='13' font-size='13' font-weight='400' text-anchor='middle'>gel</text></g>
</g>
<g transform='translate(270 0)'><g fill='none' stroke='#333' stroke-linecap='round' stroke-linejoin='round'><path d='M14 40H46M19 45h9m5 0h8M24 49h11' stroke='#888'/><path d='M9 56l-7-5M9 73H1M9 90l-7 5M51 56l7-5M51 73h8M51 90l7 5' stroke-width='2'/><path d='M14 8V90a16 16 0 0 0 32 0V8' stroke-width='2'/>
<rect x='10' y='3' width='40' height='5' rx='2.5' fill='#fff' stroke-width='2'/></g><g transform='translate(11 112)'><text x='19' y='13' font-size='13' font-weight='400' text-anchor='middle'>glows</text></g>
</g>
<g transform='translate(360 0)'><g fill='none' stroke='#333' stroke-linecap='round' stroke-linejoin='round'><path d='M14 40H46M19 45h9m5 0h8M24 49h11' stroke='#888'/><path d='M6 44q-5-6 0-12t0-12M54 44q-5-6 0-12t0-12' stroke-width='2'/><path d='M14 8V90a16 16 0 0 0 32 0V8' stroke-width='2'/>
<rect x='10' y='3' width='40' height='5' rx='2.5' fill='#fff' stroke-width='2'/></g><g transform='translate(11 112)'><text x='18' y='13' font-size='13' font-weight='400' text-anchor='middle'>warm</text></g>
</g>
<g transform='translate(450 0)'><g fill='none' stroke='#333' stroke-linecap='round' stroke-linejoin='round'><path d='M14 40H46M19 45h9m5 0h8M24 49h11' stroke='#888'/><path d='M30 14V34M21 19l18 10M21 29l18-10' stroke-width='2'/><path d='M14 8V90a16 16 0 0 0 32 0V8' stroke-width='2'/>
<rect x='10' y='3' width='40' height='5' rx='2.5' fill='#fff' stroke-width='2'/></g><g transform='translate(17 112)'><text x='13' y='13' font-size='13' font-weight='400' text-anchor='middle'>cold</text></g>
</g>
</g>
</g>
</svg>
