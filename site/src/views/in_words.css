.in-words { display: flex; flex-direction: column; gap: 12px; width: 52rem }
h2 { margin: 0; font-weight: 800 }

#sentences { min-height: 0; margin: 0 -8px; padding: 4px 8px; overflow-y: auto; border-radius: 8px; font-size: 1.75rem; line-height: 1.35 }
.sentence { padding-inline-start: 1em; text-indent: -1em; overflow-wrap: anywhere }
.sentence + .sentence { margin-top: 0.6em }

footer { display: flex; align-items: center; gap: 8px; margin: 0; padding-top: 12px; border-top: 1px solid var(--border) }
footer > * { font-weight: 700 }
footer p { flex: 1; margin: 0; line-height: 1.2 }

/* Select All takes just the sentences, and so does a drag that goes too far. */
.in-words, .in-words::backdrop { -webkit-user-select: none; user-select: none }
#sentences { -webkit-user-select: text; user-select: text }

@media (max-width: 599px) {
  #sentences { font-size: 1.5rem }
}
