.pinned { position: sticky; top: 1rem }

.target { fill: #e9b000; fill-opacity: 0; cursor: pointer }
.target:hover { fill-opacity: .25 }

@media print {
  .beside-map { display: block }
}
