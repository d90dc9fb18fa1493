.shadow { fill: #2c401a26 }
.skin { fill: #b9d968; stroke: #3f6127; stroke-width: 0.5; stroke-linejoin: round }
.eyes { stroke: #24330f; stroke-width: 1.2; stroke-linecap: round }
.shell { fill: #3f8f55; stroke: #26562f; stroke-width: 0.7 }
.plates { fill: #6bb56d; stroke: #c9e7a4; stroke-width: 0.55; stroke-linecap: round; stroke-linejoin: round }
