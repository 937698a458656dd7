// Judges a rule's match by the text that it lies in, since having the same keys isn't enough.
