/* The textarea and the marks under it have to wrap alike, so they share all of this. */
.prose {
  min-height: min(28rem, 45dvh);
  margin: 0;
  padding: clamp(1rem, 3vw, 2rem) clamp(1rem, 4vw, 2.75rem);
  border: 0;
  font: 1.2rem/1.85 var(--font-prose);
  font-kerning: none;
  font-variant-ligatures: none;
  letter-spacing: normal;
  white-space: pre-wrap;
  overflow-wrap: break-word;
}

.editor { position: relative }
.marks { color: transparent; user-select: none }

textarea.prose {
  position: absolute;
  inset: 0;
  width: 100%;
  height: 100%;
  max-height: none;
  overflow: hidden;
  resize: none;
  field-sizing: fixed;
  background: none;
  box-shadow: none;
  outline: none;
}

mark {
  position: relative;
  padding: 0;
  border-bottom: 2px solid var(--avoid);
  border-radius: 2px 2px 0 0;
  color: transparent;
  background: var(--avoid-wash);
}

mark::before {
  content: attr(data-number);
  position: absolute;
  top: -0.7rem;
  white-space: nowrap;
  font: 600 0.65rem/1 var(--font-sans);
  color: var(--avoid);
}

mark.waiting { --avoid: var(--waiting); --avoid-wash: var(--waiting-wash); border-bottom: 3px dashed var(--waiting) }
mark.waiting::before { content: attr(data-number) "?" }
.corrected mark { color: inherit }

mark.kept { --avoid: var(--muted-foreground); border-bottom-style: dotted; background: none }
.selected { outline: 2px solid var(--primary-text); border-radius: 2px }
[id^=mark-] { scroll-margin-block: 7rem }
