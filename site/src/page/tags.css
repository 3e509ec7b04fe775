.tag {
  position: absolute;
  translate: -50% 6px;
  display: flex;
  font-size: clamp(8px, min(1.55vh, 1.05vw, 1.3cqw), 15px);
  line-height: 1.15;
  white-space: nowrap;
  background: #0a111be0;
  border: 1px solid #ffffff22;
  border-radius: 0.45em;
  cursor: ns-resize;
  touch-action: none;
}
.tag:hover, .tag.held, .tag:focus-visible { border-color: currentColor; z-index: 1; }

.words { display: grid; padding: 0.2em 0.5em; }
b { font-family: var(--font-heading); font-size: 1.08em; }
small, em { font-size: 0.9em; color: #b5c2d0; font-variant-numeric: tabular-nums; }
em { line-height: 1; }
.short { color: #ff7b7b; font-weight: 700; }

.lever { position: relative; display: flex; align-items: center; justify-content: center; width: 2.9em; border-left: 1px solid #ffffff22; }
.lever i { position: absolute; inset: auto 0 0; background: currentColor; opacity: 0.35; border-bottom-right-radius: 0.4em; }
.lever span { position: relative; color: white; font-weight: 700; font-variant-numeric: tabular-nums; }

.caption { display: none; position: absolute; top: 115%; left: 50%; translate: -50%; padding: 0.2em 0.5em; color: white; background: inherit; border-radius: inherit; pointer-events: none; }
.tag:hover .caption, .tag.held .caption, .tag:focus-visible .caption { display: block; }

/* On a phone the map shrinks and the words can't. So the tags are narrower, and those that would
   hang over a neighbor's heap step aside, in Orissay's case as far as the window's edge. */
@media (max-width: 500px) {
  .words { padding-inline: 0.3em; }
  .lever { flex-direction: column; width: 1.6em; }
  .at-bellmouth { translate: -1vw 6px; }
  .at-lastlight { translate: -11vw 6px; }
  .at-kaishan { translate: -60% 6px; }
  .at-orissay { translate: calc(10.5vw - 100%) 6px; }
  .at-lastlight .caption { left: 0; translate: none; }
  .at-orissay .caption { left: 100%; translate: -100%; }
}
