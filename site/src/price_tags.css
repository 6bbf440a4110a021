/* A tag is black on white even in dark mode, as a scanner needs. */
.price-tag {
  display: flex;
  flex-wrap: wrap;
  max-width: 30rem;
  overflow: hidden;
  border: 1px solid #d6d3d1;
  border-radius: 6px;
  background: #fff;
  color: #1c1917;
}

.tag-words { display: grid; flex: 99 1 7rem; align-content: space-between; padding: 0.6rem 0.8rem; background: #fef08a; overflow-wrap: anywhere }
.price { font-size: 1.6rem; font-weight: 800; line-height: 1.2 }
.tag-code { display: grid; flex: 1 0 auto; place-content: center; justify-items: center; padding: 0.6rem 0 0.3rem }

/* In a high-contrast theme, this keeps the ends of the bars from running into a black page. */
.tag-code { forced-color-adjust: none; background: #fff; color: #1c1917 }

.tag-code :global(.digits) { padding-inline: 0.8rem }
.compare { font-weight: 500 }
