/* There's room for the pad to be scrolled to the top, with the account below it. */
.open {
  min-height: calc(100% - 10rem);
}

#open-pad,
#pencil-in,
#repeat {
  border-color: var(--violet);
  color: var(--violet);
}

#open-pad,
#repeat {
  align-self: start;
}

.line {
  display: flex;
  align-items: center;
  gap: 6px;
}

.end {
  flex: none;
  margin-left: auto;
}

select,
.loaves {
  min-width: 0;
  min-height: 32px;
  padding-block: 0;
  padding-left: 6px;
  border: 1px solid var(--soft);
  background-color: var(--deep);
  color: var(--ink);
  font-size: inherit;
}

select {
  flex: 1;
  padding-right: 26px;
}

.loaves {
  width: 2.6rem;
  padding: 0;
  text-align: center;
  appearance: textfield;
}

.loaves::-webkit-inner-spin-button {
  appearance: none;
}

.step {
  flex: none;
  width: 32px;
  min-height: 32px;
  padding: 0;
}

.arrival {
  flex: 1;
  display: grid;
  min-width: 0;
  text-align: center;
}

[type="range"] {
  width: 100%;
  height: 20px;
  min-height: 0;
  margin: 2px 0 0;
  outline-offset: 0;
}

#caveats,
#report,
strong {
  color: var(--violet);
}

#caveats,
#report {
  scroll-margin-block: 4px;
}

/* The three lines on wet hours stay together. */
#report p:is(:nth-child(2), :nth-child(n + 5)) {
  margin-top: 4px;
}

#caveats:empty,
#report:empty {
  position: absolute;
}

ul {
  display: grid;
  gap: 4px;
  margin: 0;
  padding: 0;
  list-style: none;
}

li {
  margin: 0;
}

.link {
  border: 0;
  background: none;
  color: var(--violet);
  font-size: inherit;
  text-decoration: underline;
}

/* In a small, wide window the pad's three lines only just fit, so the hour must never wrap. */
@media /* small_wide */
  (orientation: landscape) and (min-width: 667px) and ((max-width: 960px) or (max-height: 624px)) {
  #gifts.open {
    gap: 3px;
    padding-top: 3px;
  }

  .line:has(.arrival) {
    gap: 2px;
  }

  #arrival {
    justify-self: center;
    line-height: 12px;
    letter-spacing: -0.03em;
    word-spacing: -0.25em;
    white-space: nowrap;
  }

  [type="range"] {
    margin: 0;
  }
}
