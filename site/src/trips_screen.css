li { flex-wrap: wrap; justify-content: end }
li > div { flex: 1 1 14rem }
.route { white-space: normal }

@media (width < 40rem) {
  .when { display: block }
}
