.prerequisite { max-width: none; margin: 0; font-size: 0.8125rem; overflow-wrap: anywhere }
.below { display: flex; flex-wrap: wrap; align-items: center; gap: 0.25rem 0.5rem }
