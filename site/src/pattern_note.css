.fitted-issue { --gap: 0.4rem; overflow-wrap: anywhere }
