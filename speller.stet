// Checks words against the stems and rules that a language academy publishes.
