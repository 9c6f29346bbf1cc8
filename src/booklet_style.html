<style>
@page { size: A4; margin: 0 }
body { margin: 0 }
section > svg { display: block; max-width: 100%; height: auto; margin: auto }
section + section { break-before: page }
@media screen { section + section { border-top: 1px solid #bbb } }
/* This outranks each page's own style. Without the limit, a tall page would spill onto the next. */
@media print { section > svg { width: 100%; max-height: 100vh } }
</style>
