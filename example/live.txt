/about
/news/
/news/launch
