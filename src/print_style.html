<style>@page { margin: 0 } @media print { svg { width: 100vw; height: 100vh } }</style>
