.sky { fill: #b9e0ee }
.twilight { fill: #f7b585 }
.sun { fill: #fff6cf }
.halo { fill: #fff6cf; opacity: 0.4 }
.far-hills { fill: #c59f92 }
.near-hills { fill: #cfa073 }
.ground { fill: #f0dfb8 }

.lake { fill: #5fb8d6; stroke: #a9bd7a; stroke-width: 5 }
.ripple { fill: none; stroke: #d9f2fa; stroke-width: 1.5; stroke-linecap: round }
.wall { fill: #b9a583; stroke: #8d7857; stroke-width: 1.5 }
.spout { fill: #5fb8d6 }
.board { fill: #94602f; transition: translate 0.3s }
.board.open { translate: 0 -15px }
.posts { fill: none; stroke: #5b3a1c; stroke-width: 4; stroke-linejoin: round }

.shade { fill: #dfca9c }
.trunk { fill: none; stroke: #a37d4f; stroke-width: 3; stroke-linecap: round }
.fronds { fill: #86a35c; stroke: #86a35c; stroke-width: 1.5; stroke-linejoin: round }
.adobe { fill: #d9b07f }
.door { fill: #99703f }
.rocks { fill: #d6bf95 }
.dune { fill: none; stroke: #dfca9c; stroke-width: 2.5; stroke-linecap: round }
