<style>
text { font: 13px Helvetica, Arial, sans-serif; fill: #26323c }
.title { font-size: 22px; font-weight: bold }
.heading { font-size: 15px; font-weight: bold }
.note { fill: #5b6873 }
.axis { fill: none; stroke: #26323c }
.rule { fill: none; stroke: #26323c; stroke-opacity: 0.12 }
.inside { fill: #14232f; stroke: #fff; stroke-width: 0.7 }
.outlier { fill: #d6301d; stroke: #fff; stroke-width: 0.7 }
.label { fill: #a82112; text-anchor: middle }
.leader { fill: none; stroke: #d6301d; stroke-width: 0.8 }
</style>
