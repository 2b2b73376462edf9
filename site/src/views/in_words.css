.in-words { display: flex; flex-direction: column; gap: 12px; width: 52rem }
h2 { margin: 0; font-weight: 800 }

#sentences { min-height: 0; margin: 0 -8px; padding: 4px 8px; overflow-y: auto; border-radius: 8px; font-size: 1.75rem; line-height: 1.35 }
.sentence { padding-inline-start: 1em; text-indent: -1em; overflow-wrap: anywhere }
.sentence + .sentence { margin-top: 0.6em }

footer { display: flex; align-items: center; justify-content: end; gap: 8px; margin: 0 }
footer button { font-weight: 700 }

@media (max-width: 599px) {
  #sentences { font-size: 1.5rem }
}
