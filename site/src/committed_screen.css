/* A committed item has no dialog to read its notes in, so they're shown in full. */
.plan-list :global(.taken .notes) { white-space: pre-line; overflow-wrap: anywhere }
