chamber.txt 10000 50 331 310 289 267 245 330 308 288 286 264 242 221 202 182 160 331 309 288 382 361 339 642 811 797 775 754 732 876 856 843 823 802 793 771 833 812 790 795 774 752 843 911 890 875 891 870 848 827 805 786 764 879 857 850 961 964 942 920 898 879 932 937 951 930 908 887 867 846 861 881 859 837 816 794 772 756 799 778 865 843 853 831 810 874 852 831 809 789 787 830 809 787 773 751 730 709 688 673 704 811 807 954 948 927 931 910 888 873 909 951 929 910 888 869 902 880 890 873 855 833 849 827 806 786 764 781 781 863 882 860 879 858 836 814 793 812 793 879 862 892 872 851 830 861 888 866 845 824 815 837 900 878 932 911 889 867 846 826 831 810 788 892 878 857 849 828 807 890 868 846 824 825 803 782 777 755 734 755 923 902 884 863 901 879 858 842 822 800 890 969 947 925 904 882 860 838 817 861 875 854 832 811 809 787 765 749 727 706 825 934 912 893 871 852 831 809 787 801 779 828 827 805 784 788 774 752 731 709 687 666 645 626 605 858 836 816 824 802 780 787 765 744 723 701 682 662 642 735 714 696 674 657 635 787 766 744 724 702 684 662 641 619 605 720 698 676 808 809 789 768 746 725 705 685 664 649 628 613 592 682 761 740 724 731 710 705 684 671 650 638 620 599 610 589 567 586 565 543 526 666 644 643 621 651 632 611 589 567 548 646 624 645 634 615 628 607 596 575 557 584 579 675 653 632 635 615 600 585 564 604 582 563 541 519 497 654 637 658 636 617 595 573 552 530 509 488 542 521 526 505 483 462 441 419 517 511 532 521 499 486 464 443 421 399 403 502 481 460 566 549 528 506 484 462 441 419 397 377 356 336 365 343 362 352 465 444 423 401 380 358 485 463 442 420 398 467 446 429 407 386 381 360 345 323 302 302 283 304 361 346 336 314 292 271 259 239 308 287 265 243 222 225 212 190 168 147 207 235 214 417 395 373 382 360 338 319 297 331 310 292 314 292 271 249 253 231 209 188 166 146 305 378 356 334 317 297 276 254 232 378 365 344 324 311 289 267 295 273 271 405 389 367 401 396 375 358 337 315 293 272 250 379 358 336 328 307 291 293 361 339 318 331 319 325 303 282 260 254 287 267 272 250 397 375 360 346 324 439 418 407 385 363 341 320 298 285 272 387 367 380 380 367 345 346 325 303 281 268 246 224 335 314 292 294 281 272 280 322 301 280 258 236 308 286 265 243 340 319 365 360 401 382 361 375 354 341 335 314 321 310 288 266 245 224 203 225 215 200 178 157 135 373 351 331 344 341 335 313 292 270 263 241 219 236 383 364 350 332 311 313 291 270 248 356 350 333 311 304 282 261
hall.txt 10000 50 366 355 344 334 328 337 326 321 310 324 313 302 367 356 345 338 337 327 318 386 376 440 791 785 806 796 785 777 767 861 850 877 867 858 868 858 852 841 830 823 820 882 887 876 885 889 881 870 860 849 847 885 874 864 853 842 831 831 920 932 921 912 908 897 892 884 885 887 876 866 855 844 838 900 889 878 876 870 874 863 876 869 860 864 855 844 835 824 813 918 911 908 902 891 881 870 859 848 838 830 833 822 835 824 837 826 816 861 851 840 830 833 863 857 846 865 877 866 870 860 849 894 889 883 903 893 885 879 889 898 890 879 872 902 891 880 906 895 884 877 873 862 852 878 925 914 904 896 886 876 866 864 917 920 910 899 888 878 869 859 848 842 833 825 866 855 857 849 881 883 872 881 872 878 879 928 925 916 909 902 895 884 892 882 882 874 864 853 843 853 842 836 891 887 905 894 883 906 895 884 873 866 857 846 838 898 897 887 877 866 859 848 837 849 858 848 846 884 873 865 854 844 833 822 812 802 801 795 790 786 775 766 758 748 745 734 740 729 718 708 718 708 709 700 689 678 670 660 650 645 663 663 653 645 634 623 624 626 622 611 607 596 585 636 630 622 636 626 620 663 652 641 631 620 616 606 602 594 591 581 570 572 561 569 558 550 540 530 528 517 507 496 485 475 469 486 490 480 473 470 462 455 458 454 444 433 453 442 470 475 467 456 445 435 429 420 410 400 402 423 413 405 395 384 393 382 400 389 378 368 357 351 340 358 349 340 344 334 324 314 343 354 343 334 368 375 368 357 346 336 346 338 329 368 360 349 338 329 319 311 301 292 358 353 345 335 332 321 338 327 318 317 318 342 331 320 318 307 398 387 376 369 358 348 337 394 385 374 371 360 349 338 328 359 350 360 350 343 333 371 362 351 340 402 391 380 401 390 379 369 392 381 370 363 354 370 374 363 353 344 334 323 313 336 329 328 317 308 300 307 322 311 308 297 303 293 301 291 280 269 258 248 237 226 233 339 329 319 308 298 287 276 293 284 279 281 271 260 287 353 342 359 348 338 330 330 364 389 385 374 371 364 353 352 342 331 337 330 321 311 371 368 365 355 344 334 360 367 356 346 341 365 369 422 411 401 391 383 372 367
lecture.txt 10000 50 339 329 320 309 303 293 284 279 321 319 325 314 354 343 341 330 323 313 302 291 283 469 459 608 597 586 592 656 815 805 835 824 814 817 806 799 812 806 796 851 840 830 827 816 820 859 849 838 827 816 805 798 788 789 778 771 760 785 892 882 876 865 857 846 836 890 898 888 880 869 928 917 908 900 889 879 882 871 884 901 890 888 878 903 892 881 889 880 875 865 867 857 846 836 864 853 877 866 860 849 839 828 848 850 839 828 832 822 815 869 858 857 847 836 825 827 842 831 820 810 799 871 931 942 933 935 946 941 941 931 922 917 906 895 886 891 920 913 903 893 904 893 882 872 901 907 903 893 882 872 861 850 839 884 878 877 866 859 869 862 863 852 842 846 882 871 860 857 846 837 829 827 817 812 801 796 871 866 856 845 836 828 860 850 879 881 870 881 871 861 886 886 875 923 913 902 891 881 875 864 854 900 890 879 869 858 850 851 840 833 872 863 853 870 863 852 842 831 820 810 813 805 794 786 776 786 784 788 778 767 757 746 736 727 717 716 707 725 717 710 700 702 691 680 670 659 648 637 637 647 637 626 634 623 615 605 594 616 605 611 630 620 609 613 602 624 625 615 604 594 605 594 583 575 564 575 564 554 543 532 521 515 510 499 496 506 497 487 476 468 462 501 490 482 471 476 539 528 519 515 504 500 511 509 498 494 484 473 463 453 487 477 466 456 456 445 434 427 416 496 486 475 466 455 445 434 423 412 432 421 410 399 389 378 367 356 345 335 326 320 309 299 332 321 310 357 347 336 325 319 350 340 329 318 307 384 376 365 354 343 333 322 316 305 304 326 316 305 294 341 375 364 353 342 331 324 336 325 314 341 331 321 333 322 312 301 292 284 273 323 322 320 309 353 352 342 358 363 352 345 334 326 315 317 309 298 299 289 287 295 284 345 334 325 334 325 314 313 304 293 282 322 312 301 298 296 300 325 351 340 329 319 310 299 288 277 266 255 311 315 305 294 283 329 341 331 321 344 343 334 323 313 313 306 296 335 324 317 307 296 352 351 390 388 377 366 356 345 345 335 340 330 380 369 359 349 344 333 341 366 375 373 371 360 349 338 328 351 403 395 384 373 362 359 349 341 330 336 378 367
unsmoothed.txt 10000 250 360 376 354 340 293 377 193 312 374 134 272 31 396 347 310 383 392 353 272 160 344 764 793 635 802 814 827 781 851 525 842 867 804 921 899 817 910 892 811 803 633 844 898 704 723 659 672 927 726 779 775 826 931 743 738 836 891 718 935 810 700 903 857 773 855 779 813 777 765 908 898 867 868 872 863 907 877 804 939 873 716 854 841 909 805 936 770 866 806 913 914 675 904 815 776 730 831 859 814 888 928 919 756 537 786 927 875 952 786 861 858 758 764 778 754 716 836 901 824 877 720 725 820 897 825 861 966 839 857 853 783 861 859 759 879 888 844 783 823 852 874 732 773 826 826 681 900 811 813 837 836 833 766 801 815 758 884 942 911 893 946 742 834 916 843 836 942 841 907 866 845 764 834 750 921 895 749 895 923 840 784 797 740 976 804 812 869 834 883 878 931 944 799 914 863 862 787 750 745 777 650 840 675 900 899 926 896 921 790 854 726 792 841 802 717 751 784 865 580 889 779 778 514 828 751 789 816 688 807 752 768 754 811 779 763 785 778 726 753 796 648 725 791 715 740 708 774 606 735 774 789 720 640 690 717 772 776 705 756 678 753 628 605 709 622 761 734 785 663 733 736 556 531 418 722 585 660 655 640 656 584 658 557 576 674 531 567 544 678 692 471 614 540 651 661 650 530 596 618 557 610 467 487 605 499 596 531 555 521 520 464 604 585 552 511 545 561 481 468 486 592 370 540 401 554 567 403 507 442 565 388 495 509 437 525 523 517 488 553 454 520 513 468 500 470 492 422 271 439 510 317 458 540 343 477 203 399 533 381 303 516 397 422 430 412 478 373 312 423 331 433 428 368 362 381 331 374 388 424 349 368 188 422 179 302 341 446 414 275 381 336 348 409 349 113 196 277 450 318 166 317 425 206 370 374 290 -138 218 399 261 211 368 112 283 304 435 424 335 164 341 359 269 262 419 366 372 380 336 351 345 182 205 152 244 146 245 380 343 241 330 383 346 348 276 429 298 173 356 380 375 263 346 281 198 211 351 365 296 260 336 52 257 374 329 206 330 296 150 359 314 345 318 383 362 370 352 358 283 196 321 309 343 396 356 280 295 343 334 334 297 295 352 279 373 237 319 356 421 398 363 338 246 375 334 247 224 420 340 341 300 223 363 395 73 322 182 374 284 400 402 327 311 276 277 292 373 258 284 250 372 293 151 277 303 184 216 245 396 291 273 340 304 307 314 285 304 301 340 323 273 383 379 334 337 309 229 347 237 316 366 308 345 288 423 370 140 301 338 286 390 353 259 415 387 369 279 220 204 236 311 362 280 249 429 274 239 328 420 429 368 330 281 248 301 299 394 375 136 241 324
m1.txt 10000 50 347 328 356 336 315 297 283 351 334 312 291 276 284 269 309 291 270 275 263 301 279 758 739 805 821 805 786 909 887 865 844 900 878 856 846 834 879 858 888 866 859 838 915 893 871 936 914 896 929 907 885 909 905 883 862 840 829 835 825 837 824 806 835 908 921 899 912 890 869 848 836 816 795 844 824 802 780 782 762 756 736 740 788 819 906 885 899 878 856 965 950 932 940 918 913 920 908 887 872 865 843 826 808 820 893 872 850 829 886 868 946 924 932 952 930 914 892 875 853 904 883 861 842 868 847 825 883 887 865 865 931 913 904 883 879 864 850 869 911 893 910 888 869 848 839 844 822 895 883 862 840 905 887 865 844 907 885 864 1001 979 958 937 915 940 935 922 901 879 858 836 864 857 836 814 816 855 921 900 894 900 947 925 904 883 871 853 831 809 788 897 897 875 893 871 852 831 810 824 803 931 909 888 866 905 911 904 882 861 840 932 911 929 911 890 868 879 858 836 833 812 812 791 769 843 821 800 778 765 743 780 797 868 846 825 806 784 763 750 729 717 773 759 738 716 788 773 808 826 856 861 844 825 807 788 783 832 810 790 769 747 725 704 696 799 805 784 764 743 728 750 729 727 708 725 704 746 725 703 684 662 653 718 696 676 654 634 637 627 610 590 568 585 609 588 591 570 613 718 697 675 656 635 633 612 626 604 583 636 617 600 632 627 630 611 589 615 617 601 582 560 565 558 548 531 510 488 550 531 509 534 537 569 548 618 596 575 613 654 633 636 626 613 592 575 555 601 627 615 598 576 555 535 516 508 503 481 459 633 612 597 576 554 533 546 525 521 500 478 494 473 451 429 408 412 410 389 379 366 392 491 505 484 511 489 469 454 432 464 504 482 491 510 490 470 448 428 420 400 395 374 477 455 469 449 427 409 390 441 420 399 443 422 400 403 417 413 392 383 361 404 446 428 406 384 371 349 328 307 430 411 413 391 370 348 388 367 345 323 302 284 262 249 281 330 398 377 355 333 316 296 274 319 297 276 254 284 270 292 301 280 258 264 246 282 263 242 329 317 386 364 348 371 349 340 318 325 346 361 342 332 315 325 359 349 338 317 318 296 321 344 362 354 333 412 391 400 378 401 379 357 339 317 295 274 369 366 344 325 322 301 279 260 357 335 314 368 347 325 304 282 262 246 290 268 247 225 281 296 314 293 279 293 272 261 262 275 258 239 301 279 257 236 298 281 260 249 378 400 378 357 337 331 312 290 273 404 385 365 345 323 304 283 261 255 248 432 411 389 368 346 420 398 378 368 346 324 374 373 353 386 366 345 323 302 375 358 405 388 395 374 352 349 328 331 310 396 380 358 337 316
m1.txt 10000 400 350 333 317 302 332 319 315 323 356 354 336 331 329 366 346 336 341 341 326 325 313 802 839 832 811 795 777 788 776 839 870 893 907 905 885 892 889 874 874 866 892 873 881 878 878 884 876 866 891 882 894 922 909 908 910 912 898 877 899 902 937 917 899 879 877 896 888 921 919 911 914 899 884 904 883 862 847 861 937 918 909 888 876 874 873 894 880 867 851 887 871 906 899 894 890 888 894 874 867 900 909 928 922 928 907 891 871 907 895 900 889 913 898 905 917 903 890 870 863 874 926 907 906 894 906 884 875 866 888 874 890 918 927 907 889 887 910 891 878 919 904 909 890 869 894 889 879 884 919 925 920 900 912 896 943 936 917 908 893 886 866 889 880 891 870 893 881 913 905 886 879 882 882 916 923 921 909 891 871 849 901 884 868 892 872 854 848 864 851 838 816 902 910 934 927 911 894 893 887 890 897 898 887 924 923 906 904 894 881 894 873 854 884 866 877 856 834 848 835 813 820 837 824 812 792 814 818 798 803 827 832 821 801 782 777 772 751 735 718 749 766 746 821 808 788 775 776 761 759 775 755 741 732 767 755 753 764 760 740 727 743 733 719 700 715 717 704 683 681 690 688 688 667 658 660 665 650 653 666 667 651 651 644 655 637 625 617 599 616 598 593 605 608 600 604 623 649 639 620 606 598 579 558 590 577 560 574 575 583 575 556 548 537 527 576 580 568 558 557 549 539 550 570 550 561 544 533 540 518 510 499 480 460 439 483 481 516 499 487 485 497 534 515 507 493 492 474 481 469 459 475 463 455 445 433 441 443 449 434 436 434 443 423 405 409 397 376 387 379 402 392 398 382 416 394 374 379 357 342 333 391 398 379 376 359 386 381 366 366 368 362 379 372 363 357 363 383 379 365 374 358 360 344 345 336 331 346 328 369 351 329 338 334 316 300 331 336 345 328 321 310 306 334 313 293 276 321 303 295 359 380 360 347 326 309 289 272 309 305 284 292 328 321 328 307 313 293 299 313 320 314 328 307 359 341 328 312 332 343 330 342 363 348 341 354 334 330 335 340 327 316 303 348 330 343 353 349 339 322 327 315 319 314 346 335 314 331 315 345 327 306 288 288 288 342 322 311 295 298 296 303 288 334 320 328 357 336 318 322 341 322 360 354 340 345 328 315 338 318 330 336 343 322 337 333 351 331 317 338 346 331 331 330 312 343 328 309 299 347 335 333 343 352 368 348 376 381 367 349 338 330 324 304 311 301 300 305 343 350 333 336 336 362 366 354 348 348 360 350 383 366 348 363 342 329 326 334 375 372 352 339 345 352 374 362 373 359 341 355 336 344 380 386 381 362 395 376 372 356 340
m1.txt 10000 800 334 320 313 310 308 304 303 311 316 339 337 329 320 324 326 318 319 320 316 300 326 665 756 768 791 792 819 838 837 822 844 858 844 836 853 907 902 888 881 900 882 886 882 884 884 875 873 876 919 910 894 889 877 892 901 889 906 889 884 891 901 914 920 920 927 925 938 930 912 897 899 893 909 897 907 911 918 907 920 904 898 898 910 908 896 880 882 868 873 886 924 915 934 920 909 918 909 903 898 893 898 881 890 907 894 929 918 905 917 918 924 906 911 899 892 896 893 885 876 893 899 882 886 923 926 919 908 892 888 906 899 895 876 859 873 901 886 871 894 902 884 904 909 901 891 909 906 894 903 903 904 895 886 878 880 890 928 931 919 917 912 892 906 915 903 917 906 889 880 868 858 864 886 880 896 910 912 904 896 906 921 914 904 904 924 903 911 901 889 872 910 909 890 906 902 911 913 904 895 920 904 903 901 884 898 879 888 876 873 874 866 863 865 850 860 863 849 838 843 824 829 834 815 806 824 813 804 806 805 799 806 803 802 809 805 790 782 789 768 763 774 762 761 774 761 747 750 742 722 713 713 711 721 739 732 730 723 706 704 697 687 685 688 683 685 676 667 678 679 662 660 649 659 657 643 639 632 637 623 646 632 618 629 646 642 642 628 623 605 625 609 604 589 570 581 589 571 563 558 574 580 590 588 570 565 561 545 550 543 538 526 530 513 516 517 521 517 538 528 508 514 520 529 511 501 489 488 476 476 455 441 447 453 458 455 456 463 448 447 433 418 418 400 410 404 394 439 424 412 416 429 411 394 398 390 398 382 391 378 374 368 379 371 387 384 373 359 345 380 382 367 352 374 372 367 355 347 342 340 322 328 324 347 347 329 322 333 321 330 319 331 319 331 327 332 345 356 352 362 342 339 331 352 351 349 341 333 332 335 343 330 326 329 332 334 331 359 359 342 357 345 334 343 335 325 315 316 360 342 343 333 327 321 324 325 332 330 341 334 325 362 361 349 332 359 348 334 322 313 333 315 314 304 337 317 331 337 333 318 319 335 337 316 325 321 334 327 331 335 322 317 308 293 296 321 307 322 321 321 305 309 305 309 320 322 356 336 319 309 298 301 306 290 294 308 321 331 342 322 341 330 338 325 325 318 312 326 349 329 335 324 323 309 312 325 337 348 333 317 323 311 303 299 346 331 322 317 302 300 308 320 323 315 310 318 370 363 376 372 364 359 373 359 346 362 371 365 375 363 371 361 373 365 370 378 363 396 401 385 372 377 380 382 379 382 363 343 343 340 339 372 359 345 378 368 364 359 365 351 332 364 369 360 362 362 369 363 380 391 379 373 364 370 385 386 380 371 361 376 367
m2.txt 10000 50 311 320 299 278 410 389 368 347 367 345 326 306 292 274 333 375 354 332 360 359 338 838 891 920 899 878 856 834 813 869 893 873 853 837 923 923 909 889 878 859 844 822 818 835 814 792 770 749 917 895 874 858 836 814 794 782 760 740 725 713 756 734 717 763 742 750 939 918 901 881 885 867 861 839 864 904 883 911 889 871 850 844 822 928 907 886 891 907 887 873 852 878 886 864 843 821 808 979 973 952 931 909 891 869 892 871 859 838 828 857 835 865 901 880 862 840 820 876 854 832 815 798 777 873 865 855 852 837 839 822 838 817 809 790 775 758 736 769 748 726 850 872 856 836 851 838 817 841 839 940 925 903 882 909 938 921 900 889 898 937 915 900 880 892 877 855 834 826 806 805 784 763 741 938 948 926 905 883 888 867 845 892 878 856 840 824 935 945 924 924 903 881 873 853 834 812 804 969 963 941 925 903 883 918 896 875 857 968 948 927 905 883 879 857 835 819 805 784 829 807 823 802 909 887 866 844 822 801 808 797 785 808 799 777 755 736 722 700 682 662 640 756 741 720 828 864 842 821 799 778 838 816 795 788 766 745 723 701 680 658 640 619 649 681 660 638 617 596 580 571 556 618 687 718 696 674 653 633 627 606 584 573 552 631 621 673 654 644 658 642 714 692 671 690 711 690 668 648 627 634 619 612 591 570 563 543 554 533 638 662 650 699 697 675 655 633 611 597 575 690 682 662 651 654 633 611 589 578 557 535 530 509 488 470 466 533 511 489 468 568 547 565 578 560 544 522 578 556 595 587 565 544 564 557 536 580 559 548 540 530 541 521 545 541 520 498 477 542 527 538 519 525 503 498 548 553 533 511 491 469 458 494 473 478 456 453 467 446 508 486 478 456 462 445 439 456 445 423 401 411 458 437 474 485 463 478 466 444 491 469 450 430 408 387 407 393 392 372 351 329 307 307 285 308 471 465 444 435 413 391 373 381 361 414 393 372 350 329 358 353 360 351 332 324 324 306 334 312 303 346 348 327 330 353 344 325 307 310 289 311 303 320 299 325 359 340 372 350 328 368 351 330 308 292 270 298 301 280 258 237 224 203 307 287 307 371 351 331 321 299 290 278 312 292 363 351 344 331 328 306 286 292 271 276 255 234 222 248 240 219 210 337 318 297 382 400 378 375 357 365 380 358 337 345 325 308 315 328 321 300 301 279 266 247 297 364 343 387 401 379 358 427 406 384 365 352 369 389 371 349 327 306 284 263 242 263 370 348 389 398 376 354 364 377 371 352 372 352 405 393 377 365 350 329 307 348 326 306 284 362 340 319 299 289 267 248 248 239 217 267 355 333 312 292 271 402 381 369 367 346
m2.txt 10000 400 321 325 323 344 336 336 324 329 310 322 343 328 330 309 306 330 323 321 341 332 330 673 717 705 806 792 810 797 863 885 866 855 846 886 902 903 909 933 922 903 888 891 881 910 893 875 886 886 882 902 886 920 915 902 883 880 859 865 845 827 879 889 895 888 912 906 893 875 859 842 838 911 900 913 897 911 920 898 905 887 872 910 899 903 890 881 922 910 890 871 919 900 897 885 869 856 847 875 874 902 890 905 883 884 934 917 907 893 887 909 899 908 900 882 872 885 876 863 870 902 894 899 888 870 904 906 884 906 891 891 881 921 901 909 904 896 889 876 861 868 925 927 910 918 905 904 883 872 894 875 897 887 876 908 898 890 887 874 861 851 840 841 898 881 893 881 894 889 883 881 875 866 865 866 850 847 838 897 877 878 935 919 906 910 891 907 938 930 911 918 901 881 914 903 912 907 895 912 923 922 909 935 917 900 891 884 913 899 903 889 885 865 881 868 857 851 838 830 816 847 838 853 862 857 838 821 837 854 837 846 829 837 831 813 793 772 756 766 789 778 779 791 796 774 766 785 773 754 739 749 732 781 767 753 743 722 729 708 702 719 699 695 689 671 677 686 668 686 670 653 644 668 659 683 670 669 656 674 668 673 667 658 651 631 645 647 628 606 588 594 594 625 623 632 624 608 591 610 597 583 562 585 591 582 594 592 595 603 588 572 553 545 532 521 549 553 550 559 538 552 549 535 525 527 526 523 504 509 490 488 497 488 476 463 492 516 502 492 474 459 453 432 411 454 466 474 484 499 482 462 444 463 445 437 436 439 431 416 421 399 465 443 453 441 451 439 466 451 430 423 402 391 383 385 371 374 381 398 391 401 416 398 394 378 372 358 369 381 368 365 345 344 324 346 345 326 339 352 359 339 330 312 317 338 344 351 330 366 350 334 323 317 350 351 333 342 349 335 357 336 337 327 323 302 283 327 316 334 338 344 341 370 349 336 320 308 297 297 285 346 331 309 302 327 306 286 299 306 332 316 304 288 285 305 328 319 307 337 331 325 306 296 322 319 306 303 372 358 352 357 337 321 339 347 339 333 345 326 314 296 317 320 341 342 331 347 336 317 342 333 320 321 327 344 340 319 325 306 304 298 283 282 337 340 337 316 317 296 292 298 339 358 344 329 335 339 374 355 342 340 336 338 327 350 343 335 338 326 309 343 322 335 329 334 327 323 331 312 312 341 332 346 334 328 317 318 351 350 363 367 348 329 351 385 377 385 364 345 379 372 365 360 350 360 366 381 376 392 381 359 343 354 388 367 349 333 337 386 378 387 381 367 349 374 358 361 370 354 339 366 360 368 387 374 355 361 343 323 335 323
m2.txt 10000 800 346 325 316 333 322 317 302 290 304 315 322 334 329 316 332 327 323 323 316 307 290 710 829 831 845 848 846 861 869 880 885 888 880 864 875 865 858 890 899 889 896 903 897 884 877 888 901 900 897 887 890 923 919 912 898 908 893 885 877 871 874 901 889 871 867 872 891 891 886 885 878 897 884 873 899 881 897 880 880 869 851 883 882 890 890 886 887 873 900 903 901 883 870 872 871 896 917 912 917 913 911 896 883 894 906 909 900 912 905 923 914 918 912 913 902 907 911 923 905 905 898 880 899 881 907 892 872 886 877 888 881 877 885 909 889 885 879 896 888 896 913 925 904 896 912 930 919 913 893 883 892 874 906 894 902 899 892 901 895 892 897 910 913 911 908 919 906 900 881 877 883 914 896 899 952 936 925 923 912 897 906 891 881 893 911 915 925 922 912 897 914 916 918 912 906 896 882 910 900 918 900 891 896 893 885 889 875 865 868 872 867 849 850 839 843 829 837 823 831 814 833 816 830 837 819 826 828 836 840 851 839 820 813 794 779 764 755 761 761 756 761 741 742 770 772 762 754 739 740 721 724 728 727 719 705 739 718 706 694 680 680 696 684 699 693 687 715 704 696 693 688 678 665 655 648 641 643 646 629 634 660 656 645 656 637 636 628 633 629 615 604 590 578 586 581 575 566 576 598 593 594 580 570 558 553 563 545 558 544 540 555 539 529 554 537 533 526 511 506 509 506 505 511 499 499 489 474 476 458 448 449 444 443 443 436 447 449 431 423 415 436 439 435 415 418 416 440 438 427 430 421 407 400 401 389 414 406 397 383 378 363 363 347 364 364 351 402 392 390 370 362 380 364 361 348 334 334 329 356 337 320 316 320 337 358 345 339 351 346 360 349 364 357 354 357 346 335 344 341 364 350 334 333 321 346 348 344 337 339 331 334 325 321 327 343 327 315 301 289 316 319 336 336 321 308 342 328 335 344 351 332 356 350 338 329 344 359 357 355 342 322 315 318 321 322 310 332 344 345 344 323 349 329 332 335 327 320 309 295 309 340 344 328 317 313 322 333 333 336 349 331 327 330 320 313 315 315 335 323 333 333 331 352 334 330 331 323 324 308 343 332 332 340 344 328 322 305 299 322 346 342 329 336 340 327 310 320 322 316 352 346 327 316 323 326 340 334 324 320 325 320 329 336 320 332 332 322 338 325 332 319 321 304 305 290 327 354 360 357 364 367 354 355 344 341 347 372 372 358 366 360 366 378 361 352 348 349 331 340 342 361 357 361 377 365 359 348 365 344 358 359 365 368 374 385 374 363 366 364 361 370 380 371 352 353 350 354 342 366 376 374 383 382 374 363 377 364 355 372 356
m3.txt 10000 50 309 289 267 315 407 387 379 361 339 317 296 353 332 310 303 282 305 299 284 309 287 495 701 728 744 802 896 874 853 875 881 917 918 897 875 855 850 828 806 934 912 891 913 892 879 858 886 866 847 898 876 855 834 815 794 940 920 899 879 936 916 895 897 877 857 836 919 897 877 855 839 917 901 965 943 959 937 929 907 916 896 874 853 887 865 843 840 818 851 943 922 905 883 863 848 830 808 788 786 859 838 854 832 811 790 768 778 895 874 871 866 902 889 877 913 891 870 850 843 925 904 885 863 872 870 871 850 882 867 845 824 802 910 896 875 854 837 823 802 855 837 833 811 842 945 930 908 887 902 887 865 844 822 827 944 923 901 879 858 897 889 911 919 897 875 854 918 897 883 861 839 818 896 955 933 911 895 874 944 922 900 882 860 840 818 797 775 754 793 787 767 821 799 778 756 923 901 881 900 909 887 868 921 936 923 902 915 893 872 903 881 912 898 902 881 939 919 897 905 887 892 871 866 844 842 842 925 903 884 862 841 832 831 812 791 769 749 728 715 749 771 805 788 767 745 726 712 719 697 676 659 637 618 771 765 753 809 787 768 746 734 720 698 677 656 670 739 809 789 769 794 774 753 731 733 711 697 681 661 640 641 662 791 777 757 751 755 733 712 690 668 716 713 692 708 688 683 664 684 690 668 653 632 621 693 688 666 694 676 661 657 653 632 610 614 592 688 666 676 669 647 655 634 672 650 645 624 603 582 568 630 608 587 566 545 523 540 520 498 532 522 501 585 564 556 540 518 497 494 474 452 433 522 501 479 458 436 425 404 455 437 469 515 493 472 450 429 409 390 475 462 442 530 519 499 478 457 524 540 556 535 519 497 520 498 488 541 520 506 484 463 442 427 436 430 409 452 430 409 435 413 391 370 352 441 448 450 429 407 385 396 376 371 363 393 460 438 424 403 381 383 366 367 369 382 383 361 370 351 330 308 287 278 306 286 281 259 251 229 208 324 304 282 378 356 339 345 400 380 368 347 341 326 363 350 368 352 373 363 371 349 337 387 366 345 330 308 312 297 275 279 365 343 322 300 281 274 371 353 365 343 321 300 279 265 274 253 243 221 253 252 280 258 237 314 295 286 272 251 230 366 345 325 325 345 323 330 309 287 310 292 270 250 284 327 306 309 297 276 256 309 288 266 300 278 259 238 235 215 315 346 362 381 359 339 368 347 325 378 356 408 417 395 376 355 333 372 383 362 400 378 368 347 345 323 410 388 387 365 344 331 358 336 314 294 293 337 322 334 313 322 301 279 358 336 316 299 279 260 264 242 221 303 386 365 359 352 336 336 323 304 288 267 378 359 344 325 332 346 360
m3.txt 10000 400 334 331 333 326 352 335 316 300 306 290 324 309 319 319 308 311 327 341 329 356 346 680 762 753 768 824 804 853 838 839 837 853 832 853 844 889 868 869 862 880 869 888 881 882 907 887 899 879 901 906 892 879 906 887 877 903 882 876 877 889 912 911 907 889 892 890 881 881 912 892 880 897 882 876 880 883 874 854 838 859 859 874 876 914 903 886 906 910 919 914 893 878 857 843 853 842 844 823 854 860 883 888 904 907 895 889 902 890 912 925 904 892 880 915 912 892 914 898 883 875 858 874 908 925 914 899 895 873 897 884 874 897 876 889 903 901 911 895 898 878 905 885 865 863 906 906 891 908 887 888 895 899 878 892 908 899 895 889 869 877 860 841 851 860 853 872 870 860 848 878 895 910 892 871 882 879 926 932 921 925 907 900 880 872 855 841 853 889 885 875 901 887 891 880 900 940 923 912 918 897 882 893 872 915 904 926 914 901 891 893 875 856 885 864 848 854 838 834 834 853 866 867 860 871 850 858 846 842 821 831 811 809 828 808 791 774 802 814 799 786 797 796 807 790 782 766 766 772 764 769 754 770 757 757 762 744 741 753 737 717 696 684 668 649 662 665 731 711 709 702 698 697 687 685 680 677 682 685 665 652 647 631 636 637 647 646 670 649 644 635 654 635 641 626 621 610 608 634 629 655 642 631 611 590 572 565 544 527 551 567 551 530 529 510 522 504 511 506 543 549 533 569 553 535 545 524 535 561 547 538 517 508 490 493 481 488 486 479 463 443 461 466 445 452 448 455 473 459 452 483 463 452 448 432 435 431 433 433 428 450 469 449 439 461 440 443 435 419 435 435 442 420 419 430 410 411 401 384 383 381 405 399 400 411 400 386 386 380 358 350 345 340 323 322 364 344 343 341 322 364 344 349 367 348 332 344 331 334 344 377 365 355 343 372 351 331 320 338 374 354 336 334 330 328 312 333 312 297 303 328 345 341 333 314 344 353 344 324 367 355 344 345 325 316 316 304 285 308 343 322 333 328 336 353 331 314 298 289 293 303 294 298 292 293 280 262 315 333 336 353 337 343 343 356 338 328 306 306 308 362 355 349 366 358 342 329 339 333 321 305 299 330 341 328 316 348 331 317 305 293 306 289 309 327 353 343 348 335 346 336 321 303 345 330 314 307 339 319 330 311 318 323 341 341 323 318 303 340 340 318 325 307 306 285 275 375 361 364 359 353 339 364 385 385 366 384 368 372 352 343 359 365 363 367 375 356 373 354 366 359 342 360 341 356 369 352 351 354 407 387 379 380 375 366 371 381 369 384 366 350 330 389 387 365 345 371 366 359 346 371 374 388 393 379 367 371 399 380 384 364
m3.txt 10000 800 345 353 338 340 336 333 323 316 332 328 320 336 321 334 333 321 307 314 320 332 315 774 805 811 848 830 837 886 880 874 899 889 880 867 874 881 909 897 886 872 869 876 867 885 866 916 927 910 932 921 905 898 896 901 894 895 890 878 872 859 865 877 860 892 888 896 897 898 882 873 862 923 910 897 915 902 897 925 929 915 910 896 899 924 914 921 916 900 915 910 909 906 899 892 878 908 929 915 912 900 888 902 908 897 898 891 873 882 873 910 898 922 910 894 878 873 893 890 874 898 897 896 909 910 898 895 891 880 895 910 890 898 910 890 906 886 886 905 895 887 913 896 877 890 885 877 896 900 908 898 897 886 928 920 904 908 909 914 908 890 893 885 898 897 903 908 904 906 897 882 901 900 916 919 901 929 913 894 874 880 893 919 912 896 883 882 892 889 911 905 900 894 910 899 891 914 898 911 932 925 919 906 894 890 894 880 878 859 874 899 887 890 887 871 872 863 854 849 847 838 848 847 845 831 840 852 838 821 808 808 817 804 787 788 794 797 781 771 756 777 775 771 762 748 756 755 744 743 757 756 752 743 760 752 751 741 731 719 714 703 705 697 692 674 693 680 683 690 672 662 646 642 634 633 649 651 658 648 644 658 640 638 623 634 638 625 613 601 618 603 589 581 589 586 584 577 562 552 585 583 574 575 562 560 560 551 547 557 540 524 525 561 544 537 533 522 512 511 490 491 473 515 524 507 501 486 487 471 458 459 462 459 443 448 434 416 466 447 447 442 449 436 433 416 422 409 410 416 408 422 414 409 402 387 393 384 369 373 368 395 393 384 391 378 377 359 379 362 358 362 364 370 364 365 352 367 367 380 380 381 377 367 352 354 337 322 325 326 339 324 322 318 314 358 343 335 343 340 335 331 326 336 330 345 330 338 337 341 329 334 334 321 309 292 286 339 357 346 327 338 319 304 340 335 329 325 359 341 324 339 320 330 319 314 309 313 330 322 321 322 329 332 340 328 321 316 304 325 336 331 331 325 309 298 299 319 328 318 321 318 312 294 334 330 327 333 340 327 343 338 341 338 352 343 340 328 319 320 301 309 314 333 325 347 327 319 320 309 323 332 338 326 335 334 341 342 323 332 317 325 333 330 325 336 320 311 320 350 330 322 336 327 312 320 326 336 333 329 322 313 316 303 313 301 326 310 352 349 331 343 339 340 361 366 351 347 363 363 361 365 355 352 364 360 354 365 382 389 387 377 378 387 397 382 364 367 369 362 364 367 371 363 351 337 336 355 353 363 350 358 352 341 334 338 382 367 366 357 354 360 354 352 340 354 348 349 360 346 333 337 341 348 350 357 346 334 360 351 367 379
m4.txt 10000 50 344 336 316 297 275 253 232 214 194 173 363 361 344 372 360 357 389 395 374 352 334 389 545 689 688 706 876 858 838 820 802 781 791 928 924 903 895 898 876 855 890 878 881 861 839 818 894 872 907 964 965 943 925 904 882 904 889 891 871 849 837 815 811 793 777 755 798 805 790 768 747 804 916 894 882 861 861 839 817 796 786 764 760 738 823 802 873 887 891 870 848 827 805 786 783 762 841 854 837 816 890 869 904 931 912 892 889 900 903 970 967 961 939 917 896 874 853 831 821 800 802 839 818 796 794 772 756 881 859 837 823 831 823 923 917 976 963 942 920 907 887 882 876 968 946 975 962 940 918 899 926 915 894 882 860 915 894 873 912 896 874 855 834 812 790 769 802 860 878 875 854 832 862 843 856 856 901 903 881 860 838 824 802 951 946 963 951 934 917 903 881 866 921 901 880 962 940 919 959 938 916 898 914 897 885 864 897 875 858 927 905 920 899 878 869 852 867 846 825 804 864 842 826 804 783 761 740 908 890 876 854 832 814 792 814 813 836 858 836 835 814 793 771 750 794 773 754 791 769 751 729 723 769 756 735 739 729 748 789 767 746 835 857 847 829 807 789 773 751 734 716 695 673 655 674 668 646 644 661 712 715 764 742 720 740 720 703 681 660 705 685 665 643 622 658 640 619 597 577 555 586 586 673 651 635 666 647 628 606 588 579 560 567 546 524 502 481 470 448 448 426 456 485 483 642 623 610 589 591 569 548 526 532 637 616 594 573 584 562 617 597 575 559 537 547 616 595 595 573 604 611 590 569 547 527 505 493 472 452 444 456 434 412 458 459 517 544 527 506 484 473 503 483 513 491 470 448 426 430 408 394 373 365 516 495 510 488 494 472 450 429 407 386 485 464 450 433 411 389 369 407 469 448 441 419 439 425 470 453 431 409 390 424 470 449 440 472 450 448 427 405 403 381 360 386 417 442 420 409 387 365 352 337 316 363 420 409 390 370 383 433 448 445 423 405 385 363 341 374 355 333 381 369 369 348 333 339 318 315 294 275 254 264 243 221 200 362 341 320 372 357 335 373 358 337 326 307 368 346 331 316 343 321 321 329 320 298 279 262 248 226 266 244 226 297 276 282 260 243 370 348 327 306 285 263 242 221 247 228 249 227 268 247 229 208 187 293 293 271 287 274 317 374 374 354 333 340 319 297 276 323 315 297 281 375 353 332 439 421 400 378 429 448 427 405 384 362 340 319 297 278 287 336 341 319 298 277 256 267 249 236 214 268 258 263 243 371 385 365 343 334 323 375 358 338 369 414 398 380 446 425 403 412 396 375 355 400 381 360 338 319 367 346 424 402 381 398 383 415 396
m4.txt 10000 400 333 340 348 336 326 328 313 312 353 335 318 303 319 316 303 330 329 323 306 330 337 707 694 701 843 848 840 840 871 887 875 854 882 877 876 864 875 870 851 852 835 839 820 816 815 872 896 875 904 885 897 885 882 884 899 912 896 878 857 873 853 901 899 894 898 942 932 925 910 904 891 878 878 859 840 852 854 880 884 875 858 870 878 914 943 928 929 929 911 937 953 939 921 905 887 886 907 935 923 905 897 882 932 940 927 912 900 907 886 896 900 885 893 883 879 924 930 932 912 893 896 888 871 852 872 905 889 886 865 849 853 859 899 882 913 910 902 924 903 891 869 915 900 884 910 893 904 886 875 897 907 896 893 890 911 916 894 895 873 905 907 898 894 876 882 941 921 905 889 868 892 882 893 905 894 902 882 921 903 890 894 915 932 916 899 880 877 865 917 898 884 885 896 911 915 894 898 902 910 898 883 864 883 864 855 870 884 880 875 878 882 863 851 841 837 872 863 869 861 848 856 838 822 819 813 843 835 818 798 790 788 807 788 784 783 782 780 775 765 765 780 759 779 761 741 774 764 747 768 748 731 761 754 750 749 740 720 702 721 724 706 725 717 699 679 678 716 721 706 692 699 678 666 704 692 691 693 688 672 682 675 664 651 654 652 631 641 625 621 611 623 615 628 617 640 624 638 616 603 629 614 604 589 582 562 572 576 617 619 600 605 584 570 565 565 552 535 543 568 572 560 559 543 524 519 529 531 510 512 528 506 532 520 506 495 486 465 471 462 489 497 501 484 497 482 464 460 476 466 486 486 465 456 439 417 421 408 420 399 406 436 423 413 407 420 411 403 385 397 383 400 415 402 384 396 385 381 389 386 365 364 378 365 347 328 331 367 370 372 354 343 323 303 347 336 322 330 312 318 311 329 352 351 348 329 357 338 345 353 343 347 327 308 344 327 335 317 312 311 322 302 324 303 301 303 309 320 307 370 351 339 353 332 323 363 354 351 335 321 342 329 318 327 350 333 323 337 360 348 358 350 335 320 303 330 342 337 323 321 339 338 337 336 326 307 320 326 322 328 338 349 338 343 327 312 304 308 300 297 280 262 296 334 326 320 306 331 326 319 311 320 306 333 318 300 279 302 323 310 310 344 364 386 379 357 339 358 337 321 326 329 317 320 299 282 275 302 352 335 315 302 312 339 325 311 301 313 339 322 308 303 331 313 298 360 355 355 358 348 379 387 391 394 373 358 336 383 382 367 368 346 349 349 335 338 393 405 383 362 391 373 360 341 367 372 353 334 340 322 365 356 398 399 396 380 405 396 378 360 357 377 357 342 334 335 389 369 352 333 365 358 353 334 352 333 340 329 346 335 360
m4.txt 10000 800 370 353 340 346 330 322 332 319 343 358 341 326 311 302 342 325 315 326 315 329 319 753 809 801 812 801 799 808 830 854 872 869 877 880 875 855 860 882 887 882 872 872 879 904 899 902 910 896 890 907 887 886 884 907 910 897 902 898 889 899 902 894 883 869 871 876 885 912 913 931 918 904 904 894 881 893 885 882 884 885 877 867 886 869 891 922 910 900 907 898 885 895 885 870 894 881 867 882 871 875 870 865 870 898 880 892 906 936 932 919 906 903 910 907 900 881 878 877 869 892 893 894 885 890 891 891 893 876 904 888 898 889 909 891 923 920 906 904 901 883 870 872 884 878 861 842 867 854 876 865 879 906 889 904 888 878 883 871 878 882 888 895 897 882 879 894 892 899 886 898 879 913 896 900 903 920 909 905 891 898 919 917 910 903 903 904 913 907 923 904 911 922 916 901 889 891 874 875 855 893 894 893 884 877 879 885 894 883 865 881 883 863 851 837 825 832 851 834 856 850 845 841 835 829 815 817 808 790 783 770 787 795 785 777 780 784 779 760 758 773 762 760 743 744 733 744 734 736 753 741 724 740 724 735 750 735 746 738 723 715 717 710 694 676 685 675 669 678 659 643 651 672 657 661 658 654 649 644 664 651 654 649 653 644 640 649 635 643 631 613 595 591 575 564 562 568 552 569 594 587 586 579 569 550 555 551 535 535 520 520 538 525 528 526 550 538 526 515 503 503 490 489 503 497 486 519 504 502 489 481 490 470 463 459 465 449 437 436 428 445 460 455 448 434 420 436 426 423 427 422 412 403 393 406 404 396 384 403 391 390 382 388 387 381 376 388 382 369 382 376 370 354 342 345 333 344 351 340 364 377 364 362 361 347 353 345 337 328 323 303 308 295 324 325 319 308 310 343 344 337 320 340 336 320 319 324 318 336 321 326 330 351 353 335 322 344 347 327 316 326 321 326 333 330 337 342 330 332 337 322 328 330 327 332 329 324 347 353 346 335 331 322 318 320 311 328 317 328 331 316 304 303 305 335 323 319 372 361 357 337 335 327 350 332 337 356 350 335 324 342 328 338 329 338 335 339 348 348 337 327 342 333 322 316 315 323 321 320 344 342 331 324 329 323 325 308 355 340 332 330 323 352 345 367 347 336 330 325 313 300 331 327 330 321 328 321 333 315 304 306 315 297 287 280 338 342 324 316 306 310 296 296 314 314 299 314 328 347 346 357 358 347 379 368 364 352 348 328 351 343 337 348 373 368 355 362 362 360 364 368 350 351 352 361 374 354 362 376 385 376 387 376 366 374 365 355 355 351 342 339 346 359 374 377 380 373 357 345 341 349 360 366 368 364 351 347 334 337 352 348
m5.txt 10000 50 308 357 338 316 295 322 302 294 295 333 326 305 339 317 296 346 363 346 330 320 322 493 736 806 788 812 790 886 882 861 839 824 861 840 819 798 797 779 758 834 913 902 887 868 855 872 908 886 865 856 836 869 850 828 842 824 840 819 901 879 857 842 821 799 777 797 776 754 732 812 801 780 823 802 892 890 882 974 952 931 909 887 914 892 877 856 843 936 956 935 939 917 957 936 914 914 892 876 966 960 959 939 988 966 945 923 912 891 921 907 891 887 865 926 944 927 906 884 863 881 860 844 822 917 912 903 892 871 849 828 934 913 896 875 888 866 902 887 865 872 897 884 871 934 917 896 874 856 835 813 791 782 847 826 853 833 813 901 901 880 919 898 876 855 834 842 951 930 909 896 902 894 893 873 852 840 874 853 879 868 846 826 805 792 771 772 771 768 758 864 842 844 903 881 859 896 874 853 944 933 914 893 889 914 894 999 979 958 936 915 896 888 904 889 871 870 853 831 820 800 778 757 790 781 806 785 784 763 832 844 822 834 812 791 769 775 880 858 837 817 795 778 758 772 751 729 734 713 717 696 757 737 794 773 751 729 708 734 713 694 736 714 701 756 735 741 745 724 704 683 682 694 672 652 631 641 705 684 706 712 690 685 774 764 742 761 740 718 740 726 705 683 724 705 684 669 649 627 606 584 564 554 533 512 549 535 607 587 610 591 578 589 584 564 589 567 547 525 548 563 542 520 583 577 557 536 514 523 568 567 555 533 535 513 586 565 582 588 587 566 562 552 544 554 554 532 516 569 557 535 548 596 580 560 539 626 607 588 585 563 541 520 499 513 510 504 483 461 503 487 510 489 467 454 460 446 427 405 414 426 405 383 448 486 464 443 427 460 439 417 450 457 478 523 510 494 487 469 447 427 406 447 442 426 422 400 390 368 347 361 382 361 340 362 341 364 342 321 433 411 392 370 350 329 310 341 320 298 281 300 283 375 353 376 357 338 331 310 299 278 349 328 309 288 271 312 291 361 350 357 336 330 308 394 383 369 365 369 347 348 327 331 323 307 286 364 343 322 300 282 363 342 321 364 346 325 303 290 291 270 317 314 294 412 399 394 372 350 329 351 379 370 348 327 305 285 296 301 282 262 338 316 301 297 276 308 287 365 370 351 330 331 323 301 298 277 317 295 274 335 337 315 294 371 350 336 323 302 313 292 270 299 392 371 350 328 353 345 324 350 329 349 356 335 314 303 311 289 272 400 385 363 342 320 304 291 269 259 362 349 357 336 368 371 349 359 351 368 347 366 377 367 345 329 308 297 385 365 343 341 326 305 283 389 383 363 341 346 347 336 316 366 425 408 417 395 376 354 360 339
m5.txt 10000 400 368 347 326 315 344 353 336 320 311 322 311 336 349 328 328 342 320 311 302 286 310 760 797 819 834 841 821 818 840 862 858 870 850 840 819 863 898 888 889 897 877 863 860 886 892 885 881 865 857 871 896 880 882 862 888 884 893 881 903 897 894 888 899 888 870 892 873 871 881 882 885 873 946 943 933 918 906 896 875 893 879 861 884 866 883 924 903 882 871 875 881 895 883 877 913 917 900 902 886 905 930 936 926 918 913 906 889 887 876 864 846 889 896 886 887 870 932 916 914 896 889 870 854 890 886 868 854 871 884 876 908 889 894 896 876 855 889 908 887 897 894 889 872 854 923 936 927 926 905 898 885 881 885 884 889 911 893 905 926 917 950 940 924 938 922 923 923 910 891 871 882 861 839 894 917 917 910 889 878 931 925 908 888 871 927 917 901 916 909 900 910 896 885 888 921 914 943 921 905 886 871 852 867 848 912 895 918 900 879 864 861 869 878 867 885 868 871 875 854 857 856 859 838 864 851 848 833 817 801 816 801 785 766 766 760 761 763 755 742 777 815 803 787 766 746 735 771 785 783 778 757 759 744 724 744 724 718 699 736 719 724 724 708 706 708 734 719 705 693 684 672 664 645 642 657 669 667 665 675 683 677 683 673 683 661 663 646 640 620 611 598 584 606 597 596 591 596 593 574 579 570 563 580 577 559 571 556 554 588 613 608 587 579 562 543 531 546 572 568 549 532 524 515 502 506 517 510 548 530 518 509 523 506 495 510 492 509 487 468 494 476 459 442 502 480 475 455 441 481 488 484 479 461 444 450 430 432 413 434 416 416 432 410 392 376 366 351 378 358 410 390 388 383 428 420 409 395 392 379 384 403 388 369 383 408 403 396 379 365 360 360 354 343 362 344 354 362 344 341 340 323 331 324 359 347 366 366 346 328 368 349 347 336 322 305 304 336 356 360 341 336 324 310 298 324 347 378 361 347 330 336 343 324 323 310 311 297 292 284 321 304 286 351 330 318 306 305 290 289 281 295 321 349 340 323 343 341 374 359 338 342 351 331 320 320 299 295 323 319 353 343 325 350 347 327 310 293 280 286 317 317 305 323 313 314 307 332 338 332 344 334 317 355 361 341 320 324 315 305 299 331 342 344 345 350 348 327 332 327 306 344 329 324 303 344 362 364 349 362 341 332 326 332 313 313 292 361 342 322 321 306 323 324 334 313 330 378 361 355 361 361 387 368 362 345 361 344 334 364 360 346 368 373 392 377 355 354 361 339 332 337 339 379 415 396 384 367 382 369 355 351 330 355 351 330 328 336 322 371 374 358 346 327 367 352 383 382 362 382 397 397 383 376 358 340 363 360 370 362 343
m5.txt 10000 800 326 309 319 318 302 306 301 292 299 294 282 325 372 352 341 338 334 343 332 325 314 746 808 811 832 838 824 816 805 831 832 847 878 883 879 862 908 890 886 907 897 886 876 884 900 911 903 917 908 907 900 887 872 894 915 902 890 890 904 892 885 875 886 892 871 892 894 900 886 879 867 881 865 854 895 912 906 927 919 906 901 921 930 929 913 927 914 926 929 909 896 910 905 927 914 895 891 896 907 890 896 902 929 914 909 896 891 887 881 904 892 907 909 911 925 914 920 927 918 900 896 891 893 903 910 913 893 879 867 914 898 898 893 921 904 887 881 909 894 891 887 882 910 905 897 897 882 912 896 896 892 898 919 912 913 919 910 899 904 888 878 865 887 880 874 882 881 888 877 874 884 913 913 905 908 916 907 903 891 906 901 901 893 897 901 891 871 863 893 877 905 891 888 892 909 914 918 904 919 907 900 880 884 885 874 888 875 892 886 876 886 907 898 880 867 859 849 858 846 850 844 838 842 824 825 821 806 804 820 806 827 816 815 800 784 769 760 764 752 762 790 778 767 748 743 730 743 721 728 732 717 706 718 717 700 713 713 735 727 716 704 709 698 683 689 695 676 666 674 680 667 658 645 649 640 649 636 622 605 594 590 609 599 604 614 602 628 613 635 630 621 611 603 615 611 594 588 570 573 567 565 569 568 586 566 557 572 561 554 546 552 542 549 533 524 543 531 532 518 513 521 513 506 490 479 477 466 480 475 457 450 438 451 470 468 455 451 449 438 457 443 435 431 429 430 415 421 433 453 435 434 428 423 411 416 410 429 409 393 398 388 385 375 370 381 373 360 372 369 369 369 376 364 344 358 346 337 321 311 320 302 322 311 318 304 303 313 309 316 328 314 333 318 315 320 327 333 346 329 318 313 319 367 346 343 337 341 321 334 333 348 333 330 326 318 321 324 332 343 334 316 331 318 308 355 346 363 360 349 381 362 349 347 332 331 319 308 328 320 336 345 340 325 328 325 324 307 300 311 337 335 321 333 323 315 345 331 335 318 336 329 322 330 338 324 308 350 340 354 336 326 326 332 322 313 331 323 320 334 325 311 297 322 322 319 313 310 304 325 312 294 295 311 309 327 343 336 316 316 328 310 312 314 320 315 299 318 327 351 342 337 329 325 329 339 332 344 325 327 326 326 322 317 320 334 335 324 327 310 291 289 320 303 316 343 361 351 342 348 338 346 356 348 349 345 398 397 408 390 389 376 381 377 359 353 355 347 357 360 354 345 333 362 366 366 377 361 354 374 373 359 369 368 361 387 375 364 373 368 376 379 365 367 347 339 341 329 346 326 360 370 361 382 369 372 359 347 353 361 365
m6.txt 10000 50 309 289 277 256 235 213 227 354 386 364 343 321 299 400 378 359 337 316 304 282 261 503 840 856 834 813 805 786 764 923 901 924 903 934 918 897 890 871 849 828 922 900 893 872 881 863 847 825 804 869 847 841 820 798 778 788 776 895 903 977 964 947 926 906 889 867 914 893 919 897 877 869 847 915 908 910 906 887 924 902 887 914 898 876 912 892 871 911 889 912 890 938 916 925 912 897 910 898 906 916 897 875 898 877 895 911 889 867 889 867 849 934 916 895 888 870 848 826 805 807 786 820 905 935 913 891 870 873 869 848 834 815 825 858 849 958 939 960 951 953 931 909 890 871 925 903 884 890 870 855 835 940 918 896 875 856 941 951 939 918 907 886 864 886 917 949 928 907 900 879 897 905 988 966 945 950 928 907 885 967 954 933 923 910 904 896 944 931 915 893 890 871 868 846 875 858 837 824 860 838 830 810 789 767 746 730 709 729 708 687 802 875 895 873 852 889 868 849 854 839 818 804 830 842 829 818 799 844 823 802 780 758 737 733 757 736 717 784 844 827 877 867 865 861 840 864 842 820 816 796 774 768 746 739 782 762 740 718 697 721 828 808 787 765 743 780 778 757 735 714 692 783 761 740 747 725 704 682 663 650 633 619 598 576 554 534 720 699 677 655 634 631 619 598 576 693 671 705 683 677 656 678 657 638 618 671 664 643 645 624 603 581 566 556 537 583 592 574 610 600 579 719 701 679 658 636 621 599 669 648 626 604 655 636 636 614 592 573 552 570 555 533 606 584 635 619 606 584 563 545 523 561 573 551 530 514 563 541 520 502 621 602 582 565 544 539 547 537 516 494 472 479 458 436 415 394 373 454 500 479 457 442 459 458 437 416 394 389 374 352 334 366 346 383 401 504 482 461 441 420 398 376 386 388 391 478 457 493 504 482 460 441 425 413 407 443 422 420 462 442 420 430 408 393 389 408 389 367 345 324 333 419 400 381 374 437 415 395 394 394 372 351 329 307 333 318 309 288 292 341 399 378 357 341 323 302 309 302 299 277 257 244 357 336 358 336 359 344 322 329 307 286 302 280 259 237 274 253 233 273 385 390 381 385 371 360 338 317 347 345 324 323 301 346 330 310 288 267 271 254 321 308 378 356 379 362 346 333 330 340 325 328 306 285 264 245 223 245 226 205 183 161 196 176 227 205 257 252 230 326 314 378 357 364 342 371 401 379 358 336 332 347 360 342 328 398 379 437 416 394 393 375 354 332 310 327 383 363 341 337 366 352 387 368 355 334 334 313 295 273 418 397 383 367 349 327 309 292 386 370 392 371 357 336 387 388 366 348 326 305 284 290 335 318 378 357 339 317 295 274
m6.txt 10000 400 328 320 358 357 341 359 342 328 310 295 314 296 353 347 354 334 340 319 345 325 314 662 693 752 786 782 789 797 822 855 836 825 820 856 864 877 877 866 882 878 862 890 881 906 887 915 895 893 877 899 898 904 895 908 891 881 861 846 827 849 901 882 884 878 868 855 884 908 905 901 881 866 879 873 890 873 928 928 913 907 908 890 873 866 895 887 895 891 912 927 911 890 928 908 894 911 915 906 895 915 936 935 915 928 952 942 932 932 915 897 883 911 890 877 908 909 889 911 913 904 922 910 889 881 880 867 860 888 882 876 893 875 879 866 863 893 885 880 896 892 898 929 908 902 890 921 928 926 908 896 878 874 856 867 881 892 882 864 878 908 892 876 906 909 901 890 875 886 871 859 883 894 899 889 933 926 904 893 898 899 910 895 874 902 882 860 848 915 897 892 920 910 919 902 889 882 876 859 871 905 887 866 884 905 891 890 877 907 917 897 904 892 874 868 849 843 860 862 848 832 837 881 867 848 829 810 809 809 788 819 804 788 768 807 802 814 808 831 837 817 806 803 783 762 745 754 754 741 728 715 727 743 746 745 740 739 729 732 727 720 729 708 700 686 709 697 676 660 710 718 732 725 704 697 685 671 672 652 661 645 627 635 623 639 634 617 603 618 656 635 624 660 658 659 648 640 623 608 602 608 604 587 593 595 581 584 567 580 565 544 543 535 541 521 507 539 545 557 577 592 572 563 569 555 549 556 543 524 508 496 485 502 488 503 494 488 470 452 439 437 430 469 476 475 479 482 468 454 461 480 472 472 464 467 451 453 450 448 437 418 411 479 464 445 431 418 425 417 398 395 384 365 347 331 312 371 361 378 393 382 362 351 368 361 353 338 331 337 397 389 368 363 353 396 383 361 340 344 344 326 379 359 341 357 349 340 330 310 322 333 322 334 332 336 345 357 336 328 306 336 362 365 353 333 320 331 317 334 349 330 322 361 357 356 341 347 333 344 326 325 336 332 323 371 357 378 357 337 342 333 380 358 346 355 339 328 353 355 355 335 351 339 330 346 339 348 327 306 317 336 326 338 345 333 333 313 318 332 321 300 293 285 283 293 326 333 316 295 293 309 311 300 294 302 375 363 353 341 350 345 326 329 310 316 311 293 317 331 318 318 303 337 323 305 290 275 338 347 331 331 318 343 336 338 322 334 328 322 338 364 375 355 336 328 320 302 297 343 342 329 330 313 325 379 372 375 385 384 365 345 336 350 369 385 363 385 374 353 346 357 378 361 359 338 350 356 375 367 348 364 361 343 347 350 391 373 358 341 369 350 330 358 356 337 387 370 367 369 350 337 341 394 382 378 377 373 384 367 353 359
m6.txt 10000 800 336 320 314 307 290 283 274 335 325 339 344 333 331 344 363 352 342 343 338 320 347 657 792 802 824 849 833 883 867 860 877 865 885 882 875 882 888 882 868 868 861 858 887 875 869 856 851 872 891 892 877 866 893 884 875 915 916 900 911 904 893 894 887 906 909 891 880 916 897 891 883 929 929 930 921 912 905 892 887 872 876 872 900 889 912 906 915 905 898 890 876 875 883 876 869 889 904 888 879 870 874 899 902 910 907 921 915 904 895 909 907 898 883 895 903 915 903 887 890 885 884 882 876 864 879 881 863 881 877 876 865 846 873 876 893 873 869 866 908 908 904 920 913 922 906 890 891 890 903 893 899 919 916 905 903 904 890 887 900 900 920 921 926 909 905 893 894 887 895 886 906 896 892 903 898 895 887 913 898 892 906 909 912 901 918 915 898 883 863 861 884 877 889 912 920 912 908 920 920 916 905 908 896 903 891 884 874 880 914 897 894 882 876 863 844 853 849 852 835 820 827 820 811 805 811 822 814 807 799 793 801 791 773 779 764 745 760 765 743 769 759 740 736 750 739 740 745 742 744 724 719 704 714 734 723 725 723 726 727 722 723 706 688 717 699 680 686 672 656 647 651 651 648 658 656 646 667 648 661 664 653 643 655 641 629 625 617 602 594 601 603 597 615 601 583 566 565 587 575 574 565 553 540 554 558 539 568 552 560 564 549 531 521 535 519 522 520 508 506 500 491 478 469 506 505 492 488 508 493 486 472 472 469 458 456 446 440 471 455 451 435 446 424 435 429 414 399 407 424 411 392 397 383 403 386 374 367 352 361 351 379 378 381 389 391 371 363 348 336 326 338 320 301 322 344 358 349 360 355 371 356 343 347 336 367 355 352 342 327 310 313 317 318 330 345 340 331 326 329 320 334 320 323 313 322 319 324 329 328 313 354 344 349 337 341 332 346 337 318 310 304 315 305 330 318 302 302 319 319 311 318 316 317 324 320 342 351 338 335 321 338 326 330 333 339 320 310 301 299 296 301 297 298 283 306 302 321 322 326 336 330 332 333 317 323 337 328 349 339 323 317 330 334 329 340 344 328 327 316 320 318 307 344 337 329 309 308 315 314 309 324 325 320 322 325 338 347 333 318 325 334 340 341 327 335 319 324 309 326 317 299 284 281 346 332 315 323 309 322 310 365 354 337 340 322 332 320 304 312 319 337 367 350 333 337 373 389 373 364 376 369 369 396 387 372 360 362 378 358 368 372 363 353 338 371 355 349 368 366 355 338 345 375 373 356 340 371 356 360 369 370 359 365 381 384 371 352 349 353 339 343 373 377 386 383 367 387 381 377 383 374 364 355 383 371 355 347 336 374 373
fan.txt 10000 50 387 482 595 573 553 658 652 637 642 658 637 676 655 636 678 657 710 693 674 653 642 756 805 784 762 757 740 884 874 880 859 858 836 849 827 808 912 893 889 877 935 915 893 962 943 922 900 894 889 893 899 878 856 862 843 826 807 891 882 861 907 885 895 874 916 933 912 936 915 898 877 912 890 913 892 874 934 912 893 939 926 905 883 879 913 891 870 882 864 870 849 841 823 836 814 906 899 877 856 841 898 876 854 833 814 799 841 819 797 877 855 837 899 918 898 882 865 851 851 829 820 935 913 891 904 882 861 901 879 927 905 884 949 945 939 930 909 895 874 853 895 875 855 833 960 948 936 925 906 937 915 896 874 853 833 813 806 842 821 823 801 786 764 799 809 905 888 924 905 884 923 901 880 858 838 886 864 844 854 833 824 803 946 927 906 884 934 956 934 922 901 957 938 918 917 902 898 876 884 938 917 904 897 875 854 881 887 866 898 879 883 862 847 827 805 783 762 751 777 761 764 742 810 859 841 830 839 822 801 794 778 756 735 747 796 797 775 754 740 719 735 747 770 766 744 723 701 714 695 674 710 688 704 683 680 658 699 680 659 641 619 598 576 582 651 633 611 590 592 625 603 652 676 709 687 666 656 634 612 591 683 727 729 707 720 699 677 656 695 697 708 687 686 664 665 664 647 654 636 643 622 675 654 632 702 684 662 640 619 619 598 576 567 600 600 579 658 636 615 593 572 604 585 577 655 641 653 632 610 643 642 621 739 718 696 677 707 698 677 655 659 643 621 600 582 639 617 600 579 564 546 573 558 539 523 650 628 619 597 647 719 697 677 655 633 612 596 574 608 587 587 596 574 565 543 578 561 651 706 684 664 653 642 626 604 587 615 683 662 641 620 599 578 556 535 569 655 634 612 601 602 581 559 538 614 592 644 622 675 712 690 669 647 626 605 716 695 675 654 633 659 641 623 666 682 661 639 717 713 691 680 679 662 640 619 600 582 562 543 565 549 531 547 574 569 547 525 526 523 574 566 628 607 590 604 582 607 586 565 583 590 625 676 657 636 614 595 661 640 626 630 613 591 569 572 555 591 569 548 526 566 545 557 580 587 568 546 599 578 570 549 528 684 699 678 656 636 669 649 627 606 587 565 589 629 638 616 599 610 596 591 570 622 609 639 652 631 671 655 636 630 608 648 627 650 629 649 632 611 611 589 570 548 527 583 561 540 519 569 559 540 687 709 688 717 697 676 654 662 641 620 598 576 555 533 512 490 468 446 425 403 382 362 364 342 335 329 312 301 280 328 306 319 307 307 286 264 257 359 352 347 333 312 323 302 280 275 274 252 233 247 295 296 282 261 305 284 278 262 408 386 365 344 322 300 279 258 236 215 193 172 283 307 299 299 357 336 328 307 297 276 254 233 266 350 328 306 295 274 252 246 228 206 287 301 279 257 273 251 243 240 219 261 331 309 338 317 295 322 300 341 319 298 366 345 323 350 356 334 316 296 275 338 339 318 296 285 267 330 308 287 266 244 229 266 245 254 321 299 278 269 249 242 231 230 208 216 228 213 200 229 231 228 206 185 163 147 217 365 343
fan.txt 10000 100 636 614 592 660 657 635 613 687 674 669 648 709 692 694 676 654 633 612 600 603 584 619 850 841 901 880 859 840 854 864 865 856 898 907 920 902 902 881 874 853 831 829 810 789 816 894 873 874 855 859 859 837 816 796 858 896 989 968 949 929 907 908 964 942 921 899 880 919 897 880 935 914 894 891 928 918 897 875 903 882 860 866 849 835 830 841 895 873 852 854 866 881 967 951 950 934 921 905 942 923 903 881 859 838 840 832 865 910 936 914 893 911 898 892 886 866 845 824 803 892 964 942 922 900 891 920 902 882 871 850 831 809 858 841 820 798 839 882 866 845 840 955 933 961 939 919 897 880 858 836 816 825 808 786 847 938 916 894 876 854 833 817 842 821 876 859 859 884 875 863 910 911 946 925 904 896 880 910 912 890 889 874 853 832 821 881 902 881 859 838 839 864 933 912 957 935 927 907 887 889 868 880 868 846 946 925 903 889 879 896 910 888 866 845 823 802 790 778 761 840 818 798 830 809 836 815 793 771 775 763 742 721 700 723 829 807 787 765 790 768 765 760 742 721 764 742 726 706 686 666 647 625 604 635 648 629 717 697 687 778 756 736 714 715 693 671 650 692 670 675 653 642 653 695 673 652 689 667 653 633 612 626 616 641 676 655 667 646 630 608 587 599 662 640 619 634 613 597 575 573 658 650 634 612 608 587 573 555 556 544 575 554 541 684 676 654 644 675 653 645 651 655 672 650 644 652 680 661 652 631 610 661 640 621 624 605 583 566 551 548 538 643 622 600 682 682 683 664 659 638 616 594 573 551 599 578 566 544 523 606 658 686 674 674 652 659 638 632 632 637 617 689 667 668 653 632 613 671 651 632 610 648 626 605 583 600 665 650 631 626 631 609 675 722 700 682 661 703 681 671 668 652 631 714 692 685 686 665 695 675 657 636 614 612 627 610 603 688 690 669 648 654 637 673 651 663 686 677 656 651 639 701 679 666 690 672 650 634 707 686 664 642 630 609 590 572 562 540 537 584 566 593 577 571 550 528 605 597 584 662 652 643 650 649 633 613 617 596 574 576 556 571 549 530 522 513 576 681 673 671 650 650 651 710 688 667 645 623 604 595 575 615 593 636 657 664 644 625 652 640 637 616 594 718 696 675 654 636 616 619 609 613 645 623 608 619 687 665 651 645 626 605 646 632 610 589 682 678 657 657 635 614 632 630 608 655 661 649 629 615 594 572 585 563 544 573 646 624 663 642 620 598 576 555 533 511 490 468 446 425 406 385 364 343 359 340 319 302 280 272 250 235 224 204 292 367 345 326 310 341 320 308 287 265 292 271 293 304 358 353 332 310 297 278 263 250 295 277 259 238 222 305 283 268 252 304 284 263 243 278 259 238 230 211 287 266 245 225 212 191 301 300 311 311 289 293 272 259 290 274 264 293 278 276 255 248 258 242 228 340 319 297 288 268 354 334 379 357 336 331 309 288 343 355 335 321 299 279 314 338 316 304 291 272 250 298 294 305 287 267 245 226 250 240 219 331 341 370 349 327 305 289 285 263 245 269 247 228 223 209 254 232 284 262 241 221 252 236 224 209
fan.txt 10000 250 642 621 646 624 625 655 648 631 611 597 647 664 643 635 638 620 601 588 622 663 648 762 832 845 832 878 862 842 865 845 823 814 827 806 833 818 857 852 905 886 870 879 862 916 899 905 892 871 941 934 916 939 918 896 890 877 875 873 860 920 901 913 892 871 878 861 887 877 855 850 896 882 882 877 858 838 877 870 849 846 825 833 906 926 908 887 865 900 916 903 886 887 880 941 926 940 946 931 948 928 909 896 890 880 864 853 858 839 821 887 892 916 895 895 878 876 929 930 923 909 889 883 907 888 867 862 868 865 870 908 911 890 870 854 833 876 857 836 832 840 882 901 904 883 873 915 908 887 899 886 889 871 856 894 873 884 887 900 884 903 889 884 919 916 894 872 940 921 899 879 862 883 864 857 852 831 899 901 881 880 885 877 913 897 899 915 894 898 879 865 861 929 922 921 915 907 887 894 872 871 887 870 901 920 902 884 872 858 873 864 844 839 817 817 808 840 822 862 849 851 851 844 823 804 784 796 827 810 795 774 753 740 731 760 777 757 821 804 783 770 748 766 752 731 709 714 692 751 729 731 767 750 735 721 704 691 707 686 665 700 692 677 657 674 681 667 651 636 654 661 675 714 692 680 659 638 626 621 630 637 683 663 646 659 639 635 651 636 618 636 617 598 629 607 586 580 583 680 660 656 649 683 665 647 637 625 614 625 618 605 586 605 583 565 575 613 641 625 618 604 602 647 627 619 709 689 688 678 675 669 647 636 631 614 600 611 601 593 582 566 662 641 631 669 655 633 673 653 653 682 676 655 645 625 604 671 675 656 659 650 660 668 658 674 666 672 651 672 650 634 614 598 636 641 620 600 595 633 623 652 659 644 628 619 608 591 607 621 607 629 608 599 613 598 667 661 644 622 607 592 573 663 664 643 674 661 659 665 643 652 659 640 659 640 632 612 630 626 642 636 627 614 666 691 671 680 661 640 652 676 699 680 662 672 651 630 610 644 641 649 637 619 616 604 644 641 620 671 676 660 671 654 641 658 642 624 642 662 644 634 679 669 647 635 618 639 642 634 647 644 625 658 652 630 648 688 669 685 666 660 671 654 656 640 618 684 678 662 674 653 645 653 637 616 638 635 622 673 654 633 613 643 633 620 658 686 670 658 669 661 651 648 644 682 662 662 644 644 657 655 637 645 632 611 630 619 666 645 633 612 605 600 649 666 679 657 666 650 632 613 663 642 623 603 672 651 637 663 663 654 633 611 589 567 546 524 503 481 460 438 417 395 374 362 342 322 307 294 276 279 258 236 252 272 264 252 253 259 253 237 252 238 282 292 299 336 314 313 299 313 301 300 305 290 286 269 278 279 258 282 343 322 302 323 312 296 286 269 249 258 278 262 247 228 253 265 245 234 213 269 270 282 279 262 311 290 321 333 315 323 317 318 297 332 325 309 308 321 311 294 309 312 290 275 268 302 340 319 298 294 275 264 308 286 277 279 258 249 249 245 257 253 325 327 306 309 290 314 299 291 283 262 246 286 279 268 250 267 328 315 315 304 291 280 259 249 252 284 263 242 224 323 321 328 318 296 296 278 262 321
flat.txt 50000 500 900 900 900 900 900 900 900 900 900 900 880 860 840 820 800 780 760 740 720 700 680 660 640 620 620 620 620 620 620 620 620 620 620 620 620 620 620 620 620 620 620 620 620 620 620 620 620 620 620 620 620 620 620 620 620 620 620 620 620 620 300 302 300 302 300 302 300 302 300 302 300 302 300 302 300 302 300 302 300 302
