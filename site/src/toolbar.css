.toolbar { display: flex; flex: none }

button:disabled { background: none; opacity: 0.5 }

@media (max-width: 900px) {
  span { display: none }
  button { padding-inline: 10px }
}
